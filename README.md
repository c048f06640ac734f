# Collar Memory Salvage

Recovers position records from a damaged animal collar's memory.
