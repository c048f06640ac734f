stet 55 sha384:26ddffcae810c9e652173bd82c143449b901fbec22662ef3d37be99e9c436ea6b13803723d2f2c6d0cbd96cded67af8a

// All that this program may access. If its code needs more, stet check says what to add.
limits src/main.stet
  // Only the dump is opened. But any file on a wrong command line is looked at, to see that no
  // output leads to it, and `args` covers just those of a right one.
  may read anything
  only src/dump may use io.open
