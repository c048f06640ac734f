// Small memories in hex, with a record on each line, for the tests of the command.

// Records 15 to 25 have wrapped around, and lie before 1 to 12.
pub const ring = """
  c01a170f0000007054a4695862a82448070aa7e4431686
  c01a17100000008062a4694066a82460030aa78b541753
  c01a17110000009070a469286aa82478ff09a791220dc1
  c01a1712000000a07ea469106ea82490fb09a7b1263f18
  c01a1713000000b08ca469f871a824a8f709a7a87fc696
  c01a1714000000c09aa469e075a824c0f309a71c71bcab
  c01a1715000000d0a8a469c879a824d8ef09a75fc96814
  c01a1716000000e0b6a469b07da824f0eb09a75f257c3c
  c01a1717000000f0c4a4699881a82408e809a75f1b9bf0
  c01a171800000000d3a4698085a82420e409a70133bc8a
  c01a171900000010e1a4696889a82438e009a7bd3efb5d
  ffffffffffffffff
  c01a1701000000908fa369a82ba824f83d0aa71dc8d53a
  c01a1702000000a09da369902fa824103a0aa768244d45
  c01a1703000000b0aba3697833a82428360aa71e382ceb
  c01a1704000000c0b9a3696037a82440320aa728458f66
  c01a1705000000d0c7a369483ba824582e0aa743760905
  c01a1706000000e0d5a369303fa824702a0aa784080727
  c01a1707000000f0e3a3691843a82488260aa726f13b0e
  c01a170800000000f2a3690047a824a0220aa78342ba92
  c01a17090000001000a469e84aa824b81e0aa7aac7878a
  c01a170a000000200ea469d04ea824d01a0aa7b175ecbe
  c01a170b000000301ca469b852a824e8160aa74810f375
  c01a170c000000402aa469a056a82400130aa7274d8e22
  """

// Records 1 to 3, a torn one, and then 1, 2 and 4 to 6 after a restart.
pub const reboot = """
  c01a1701000000908fa369a82ba824f83d0aa71dc8d53a
  c01a1702000000a09da369902fa824103a0aa768244d45
  c01a1703000000b0aba3697833a82428360aa71e382ceb
  c01a1704000000c0b9
  c01a1701000000301ca469b852a824e8160aa764aa4081
  c01a1702000000402aa469a056a82400130aa78cbb0c02
  c01a17040000006046a469705ea824300b0aa77d3f8ec4
  c01a17050000007054a4695862a82448070aa7c8f9a572
  c01a17060000008062a4694066a82460030aa7f103a1e6
  """

// This year's records have wrapped, and three of last year's are left among them.
pub const reused = """
  c01a17090000009033856be84aa824b81e0aa73fc5a1d5
  c01a170a000000a041856bd04ea824d01a0aa710b7f215
  ffffffffffffffff
  c01a170300000030df846b7833a82428360aa7a0466746
  c01a170400000040ed846b6037a82440320aa741b4584d
  c01a1702000000a09da369902fa824103a0aa768244d45
  c01a1703000000b0aba3697833a82428360aa71e382ceb
  c01a1705000000d0c7a369483ba824582e0aa743760905
  0000000000
  c01a170500000050fb846b483ba824582e0aa757f0c9c4
  c01a17070000007017856b1843a82488260aa739d1533b
  ffffff
  """

// Two records lie in others' sensor readings, and one was written twice.
pub const nested = """
  c01a2e0800000000f2a3690047a824a0220aa7c01a1714000000c09aa469e075a824c0f309a71c71bcabe41014c5
  c01a1701000000908fa369a82ba824f83d0aa71dc8d53a
  c01a1702000000a09da369902fa824103a0aa768244d45
  c01a2e03000000b0aba3697833a82428360aa7c01a17320000008081a369c027a824e0410aa7c8c083b029844590
  c01a1702000000a09da369902fa824103a0aa768244d45
  c01a1704000000c0b9a3696037a82440320aa728458f66
  c01a1705000000d0c7a369483ba824582e0aa743760905
  """

// Records 1, 2 and 4 and a torn one, among runs of 0xFF of each length that matters.
pub const blank_lengths = """
  c01a1701000000908fa369a82ba824f83d0aa71dc8d53a
  ffffffffffffff
  c01a2302000000a09da369902fa824103a0aa7ffffffffffffffffffffffffee20855b
  ffffffffffffffff
  c01a1703000000b0aba3
  c01a1704000000c0b9a3696037a82440320aa728458f66
  ff
  """

// Record 9 has record 2 inside it, 3 is off the globe, and 0 is stale.
pub const overlap_and_stale = """
  c01a1701000000908fa369a82ba824f83d0aa71dc8d53a
  c01a2a090000001000a469e84aa824b81e0aa7c01a1b02000000a09da369902fa824103a0aa77e187ff3ae843e81
  c01a1703000000b0aba36901e9a43500000000d550ff8a
  c01a17000000008081a369c027a824e0410aa748a03bc6
  c01a1704000000c0b9a3696037a82440320aa728458f66
  """

// Record 2 was written twice, and either 5 or 3 can come next.
pub const repeats_and_ties = """
  c01a1701000000908fa369a82ba824f83d0aa71dc8d53a
  c01a1702000000a09da369902fa824103a0aa768244d45
  c01a1702000000a09da369902fa824103a0aa768244d45
  c01a1705000000b0aba369483ba824582e0aa7b41e9577
  c01a1703000000b0aba3697833a82428360aa71e382ceb
  c01a17090000001000a469e84aa824b81e0aa7aac7878a
  """

// The least and the greatest times, positions and lengths. The third record is off the globe.
pub const extremes = """
  c01a17000000000000000000175bca002eb694311e4f16
  c01aff010000007f5dbc38ffffffff01000000000102030405060708090a0b0c0d0e0f101112131415161718191a
  1b1c1d1e1f202122232425262728292a2b2c2d2e2f303132333435363738393a3b3c3d3e3f404142434445464748
  494a4b4c4d4e4f505152535455565758595a5b5c5d5e5f606162636465666768696a6b6c6d6e6f70717273747576
  7778797a7b7c7d7e7f808182838485868788898a8b8c8d8e8f909192939495969798999a9b9c9d9e9fa0a1a2a3a4
  a5a6a7a8a9aaabacadaeafb0b1b2b3b4b5b6b7b8b9babbbcbdbebfc0c1c2c3c4c5c6c7c8c9cacbcccdcecfd0d1d2
  d3d4d5d6d7d8d9dadbdcdddedfe0e1e2e3e4e5e6e717fe9e76
  c01a1702000000805dbc380000000001d2496bcc98f09e
  c01a1700000080ffffffff00e9a43500d2496b39b7162a
  """

// Fixes that come about halfway between hours, of which the fourth is erased.
pub const halfway_with_gap = """
  c01a17010000008e96a369a82ba824f83d0aa7b10c470a
  c01a1702000000b2a4a369902fa824103a0aa7922249f6
  c01a1703000000c2b2a3697833a82428360aa73bdde6f6
  ffffffffffffffffffffffffffffffffffffffffffffff
  c01a1705000000ccd5a369483ba824582e0aa734ab81fa
  """

// Two records, and two more after a restart.
pub const short_restart = """
  c01a1701000000908fa369a82ba824f83d0aa71dc8d53a
  c01a1702000000a09da369902fa824103a0aa768244d45
  c01a1701000000c5b9a369a82ba824f83d0aa75e64d25e
  c01a1702000000cbc7a369902fa824103a0aa7ce699c86
  """
