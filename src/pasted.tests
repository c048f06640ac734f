// Small memories in hex, with a record on each line, for the tests of the command.

// Records 15 to 25 have wrapped around, and lie before 1 to 12.
pub const ring = """
  c01a170f0000007054a4695862a82448070aa7e4431686
  c01a17100000008062a4694066a82460030aa78b541753
  c01a17110000009070a469286aa82478ff09a791220dc1
  c01a1712000000a07ea469106ea82490fb09a7b1263f18
  c01a1713000000b08ca469f871a824a8f709a7a87fc696
  c01a1714000000c09aa469e075a824c0f309a71c71bcab
  c01a1715000000d0a8a469c879a824d8ef09a75fc96814
  c01a1716000000e0b6a469b07da824f0eb09a75f257c3c
  c01a1717000000f0c4a4699881a82408e809a75f1b9bf0
  c01a171800000000d3a4698085a82420e409a70133bc8a
  c01a171900000010e1a4696889a82438e009a7bd3efb5d
  ffffffffffffffff
  c01a1701000000908fa369a82ba824f83d0aa71dc8d53a
  c01a1702000000a09da369902fa824103a0aa768244d45
  c01a1703000000b0aba3697833a82428360aa71e382ceb
  c01a1704000000c0b9a3696037a82440320aa728458f66
  c01a1705000000d0c7a369483ba824582e0aa743760905
  c01a1706000000e0d5a369303fa824702a0aa784080727
  c01a1707000000f0e3a3691843a82488260aa726f13b0e
  c01a170800000000f2a3690047a824a0220aa78342ba92
  c01a17090000001000a469e84aa824b81e0aa7aac7878a
  c01a170a000000200ea469d04ea824d01a0aa7b175ecbe
  c01a170b000000301ca469b852a824e8160aa74810f375
  c01a170c000000402aa469a056a82400130aa7274d8e22
  """

// Records 1 to 3, a torn one, and then 1, 2 and 4 to 6 after a restart.
pub const reboot = """
  c01a1701000000908fa369a82ba824f83d0aa71dc8d53a
  c01a1702000000a09da369902fa824103a0aa768244d45
  c01a1703000000b0aba3697833a82428360aa71e382ceb
  c01a1704000000c0b9
  c01a1701000000301ca469b852a824e8160aa764aa4081
  c01a1702000000402aa469a056a82400130aa78cbb0c02
  c01a17040000006046a469705ea824300b0aa77d3f8ec4
  c01a17050000007054a4695862a82448070aa7c8f9a572
  c01a17060000008062a4694066a82460030aa7f103a1e6
  """

// This year's records have wrapped, and three of last year's are left among them.
pub const reused = """
  c01a17090000009033856be84aa824b81e0aa73fc5a1d5
  c01a170a000000a041856bd04ea824d01a0aa710b7f215
  ffffffffffffffff
  c01a170300000030df846b7833a82428360aa7a0466746
  c01a170400000040ed846b6037a82440320aa741b4584d
  c01a1702000000a09da369902fa824103a0aa768244d45
  c01a1703000000b0aba3697833a82428360aa71e382ceb
  c01a1705000000d0c7a369483ba824582e0aa743760905
  0000000000
  c01a170500000050fb846b483ba824582e0aa757f0c9c4
  c01a17070000007017856b1843a82488260aa739d1533b
  ffffff
  """

// Two records lie in others' sensor readings, and one was written twice.
pub const nested = """
  c01a2e0800000000f2a3690047a824a0220aa7c01a1714000000c09aa469e075a824c0f309a71c71bcabe41014c5
  c01a1701000000908fa369a82ba824f83d0aa71dc8d53a
  c01a1702000000a09da369902fa824103a0aa768244d45
  c01a2e03000000b0aba3697833a82428360aa7c01a17320000008081a369c027a824e0410aa7c8c083b029844590
  c01a1702000000a09da369902fa824103a0aa768244d45
  c01a1704000000c0b9a3696037a82440320aa728458f66
  c01a1705000000d0c7a369483ba824582e0aa743760905
  """

// Records 1, 2 and 4 and a torn one, among runs of 0xFF of each length that matters.
pub const blank_lengths = """
  c01a1701000000908fa369a82ba824f83d0aa71dc8d53a
  ffffffffffffff
  c01a2302000000a09da369902fa824103a0aa7ffffffffffffffffffffffffee20855b
  ffffffffffffffff
  c01a1703000000b0aba3
  c01a1704000000c0b9a3696037a82440320aa728458f66
  ff
  """

// Record 9 has record 2 inside it, 3 is off the globe, and 0 is stale.
pub const overlap_and_stale = """
  c01a1701000000908fa369a82ba824f83d0aa71dc8d53a
  c01a2a090000001000a469e84aa824b81e0aa7c01a1b02000000a09da369902fa824103a0aa77e187ff3ae843e81
  c01a1703000000b0aba36901e9a43500000000d550ff8a
  c01a17000000008081a369c027a824e0410aa748a03bc6
  c01a1704000000c0b9a3696037a82440320aa728458f66
  """

// Record 2 was written twice, and either 5 or 3 can come next.
pub const repeats_and_ties = """
  c01a1701000000908fa369a82ba824f83d0aa71dc8d53a
  c01a1702000000a09da369902fa824103a0aa768244d45
  c01a1702000000a09da369902fa824103a0aa768244d45
  c01a1705000000b0aba369483ba824582e0aa7b41e9577
  c01a1703000000b0aba3697833a82428360aa71e382ceb
  c01a17090000001000a469e84aa824b81e0aa7aac7878a
  """

// The least and the greatest times, positions and lengths. The third record is off the globe.
pub const extremes = """
  c01a17000000000000000000175bca002eb694311e4f16
  c01aff010000007f5dbc38ffffffff01000000000102030405060708090a0b0c0d0e0f101112131415161718191a
  1b1c1d1e1f202122232425262728292a2b2c2d2e2f303132333435363738393a3b3c3d3e3f404142434445464748
  494a4b4c4d4e4f505152535455565758595a5b5c5d5e5f606162636465666768696a6b6c6d6e6f70717273747576
  7778797a7b7c7d7e7f808182838485868788898a8b8c8d8e8f909192939495969798999a9b9c9d9e9fa0a1a2a3a4
  a5a6a7a8a9aaabacadaeafb0b1b2b3b4b5b6b7b8b9babbbcbdbebfc0c1c2c3c4c5c6c7c8c9cacbcccdcecfd0d1d2
  d3d4d5d6d7d8d9dadbdcdddedfe0e1e2e3e4e5e6e717fe9e76
  c01a1702000000805dbc380000000001d2496bcc98f09e
  c01a1700000080ffffffff00e9a43500d2496b39b7162a
  """

// Fixes that come about halfway between hours, of which the fourth is erased.
pub const halfway_with_gap = """
  c01a17010000008e96a369a82ba824f83d0aa7b10c470a
  c01a1702000000b2a4a369902fa824103a0aa7922249f6
  c01a1703000000c2b2a3697833a82428360aa73bdde6f6
  ffffffffffffffffffffffffffffffffffffffffffffff
  c01a1705000000ccd5a369483ba824582e0aa734ab81fa
  """

// Two records, and two more after a restart.
pub const short_restart = """
  c01a1701000000908fa369a82ba824f83d0aa71dc8d53a
  c01a1702000000a09da369902fa824103a0aa768244d45
  c01a1701000000c5b9a369a82ba824f83d0aa75e64d25e
  c01a1702000000cbc7a369902fa824103a0aa7ce699c86
  """

// `reboot` in capitals, with a space between bytes.
pub const spaced_reboot = """
  C0 1A 17 01 00 00 00 90 8F A3 69 A8 2B A8 24 F8 3D 0A A7 1D C8 D5 3A
  C0 1A 17 02 00 00 00 A0 9D A3 69 90 2F A8 24 10 3A 0A A7 68 24 4D 45
  C0 1A 17 03 00 00 00 B0 AB A3 69 78 33 A8 24 28 36 0A A7 1E 38 2C EB
  C0 1A 17 04 00 00 00 C0 B9
  C0 1A 17 01 00 00 00 30 1C A4 69 B8 52 A8 24 E8 16 0A A7 64 AA 40 81
  C0 1A 17 02 00 00 00 40 2A A4 69 A0 56 A8 24 00 13 0A A7 8C BB 0C 02
  C0 1A 17 04 00 00 00 60 46 A4 69 70 5E A8 24 30 0B 0A A7 7D 3F 8E C4
  C0 1A 17 05 00 00 00 70 54 A4 69 58 62 A8 24 48 07 0A A7 C8 F9 A5 72
  C0 1A 17 06 00 00 00 80 62 A4 69 40 66 A8 24 60 03 0A A7 F1 03 A1 E6

  """

// Records 1, 2 and 4, with 3 erased.
pub const one_erased = """
  c01a17010000008081a369c027a824e0410aa7d9315368
  c01a1702000000908fa3690c2ca824243f0aa75879bb97
  ffffffffffffffffffffffffffffffffffffffffffffff
  c01a1704000000b0aba369a434a824ac390aa7e7fba7eb

  """

// Records 1 to 12 three times over. The fifth has a stale one inside.
pub const three_lives = """
  c01a17010000008081a369c027a824e0410aa7d9315368
  c01a1702000000bc81a3690c2ca824243f0aa727c4f6d8
  c01a1703000000f881a3695830a824683c0aa7638b6de7
  c01a17040000003482a369a434a824ac390aa72a1eb775
  c01a2e050000007082a369f038a824f0360aa7c01a17070000000700000000000000000000004c90958f5de3ed3f
  c01a1706000000ac82a3693c3da82434340aa7247f1581
  c01a1707000000e882a3698841a82478310aa7562565b2
  c01a17080000002483a369d445a824bc2e0aa7bb573cb0
  c01a17090000006083a369204aa824002c0aa7b00578f4
  c01a170a0000009c83a3696c4ea82444290aa7e7ecf704
  c01a170b000000d883a369b852a82488260aa72669148c
  c01a170c0000001484a3690457a824cc230aa78ff0a4cc
  c01a17010000005084a369505ba82410210aa75e7b418f
  c01a17020000008c84a3699c5fa824541e0aa76dac381d
  c01a1703000000c884a369e863a824981b0aa76a72bcfd
  c01a17040000000485a3693468a824dc180aa7d486e0d1
  c01a17050000004085a369806ca82420160aa791e3302c
  c01a17060000007c85a369cc70a82464130aa77f002ad8
  c01a1707000000b885a3691875a824a8100aa727ca52cb
  c01a1708000000f485a3696479a824ec0d0aa78e46064c
  c01a17090000003086a369b07da824300b0aa717743936
  c01a170a0000006c86a369fc81a82474080aa754215ced
  c01a170b000000a886a3694886a824b8050aa79477ceb3
  c01a170c000000e486a369948aa824fc020aa758a575fc
  c01a17010000002087a369e08ea82440000aa79b4566ef
  c01a17020000005c87a3692c93a82484fd09a77b58f0a3
  c01a17030000009887a3697897a824c8fa09a7aa0294af
  c01a1704000000d487a369c49ba8240cf809a70d0456db
  c01a17050000001088a36910a0a82450f509a732285414
  c01a17060000004c88a3695ca4a82494f209a72817f072
  c01a17070000008888a369a8a8a824d8ef09a7b4c287f6
  c01a1708000000c488a369f4aca8241ced09a75a306941
  c01a17090000000089a36940b1a82460ea09a796b13e0d
  c01a170a0000003c89a3698cb5a824a4e709a788e2641d
  c01a170b0000007889a369d8b9a824e8e409a702312145
  c01a170c000000b489a36924bea8242ce209a78e66b77d

  """

// A fix a second, each stamped up to two seconds late. The fifth has a stale record inside.
pub const late_stamps = """
  c01a17010000008081a369c027a824e0410aa7d9315368
  c01a17020000008381a3690c2ca824243f0aa7526d4bbe
  c01a17030000008281a3695830a824683c0aa7f6e21029
  c01a17040000008481a369a434a824ac390aa7cf21bb98
  c01a2e050000008481a369f038a824f0360aa7c01a17070000000700000000000000000000004c90958f8eb026fc
  c01a17060000008581a3693c3da82434340aa74cf86f9d
  c01a17070000008881a3698841a82478310aa75f2fd503
  c01a17080000008881a369d445a824bc2e0aa7e317ac95
  c01a17090000008881a369204aa824002c0aa767c98de2
  c01a170a0000008981a3696c4ea82444290aa7cacf20c8
  c01a170b0000008a81a369b852a82488260aa774143804
  c01a170c0000008d81a3690457a824cc230aa740e4854c
  c01a170d0000008e81a369505ba82410210aa726e2b9ec
  c01a170e0000008d81a3699c5fa824541e0aa7889fe850
  c01a170f0000008f81a369e863a824981b0aa79f53326f
  c01a17100000009081a3693468a824dc180aa72c3ef63c

  """

// Records 1 to 3, and then 1 to 5 after a restart.
pub const early_reboot = """
  c01a17010000008081a369c027a824e0410aa7d9315368
  c01a1702000000908fa3690c2ca824243f0aa75879bb97
  c01a1703000000a09da3695830a824683c0aa79df1f679
  c01a1701000000b0aba369a434a824ac390aa7f126fe91
  c01a1702000000c0b9a369f038a824f0360aa7920eadf6
  c01a1703000000d0c7a3693c3da82434340aa7eadb137d
  c01a1704000000e0d5a3698841a82478310aa7fd2f24cc
  c01a1705000000f0e3a369d445a824bc2e0aa7498d18b6

  """

// Records 7 and 8 have wrapped around, and lie before 3 to 6.
pub const short_wrap = """
  c01a1707000000e0d5a3698841a82478310aa70f9bece5
  c01a1708000000f0e3a369d445a824bc2e0aa710cf52bf
  c01a1703000000a09da3695830a824683c0aa79df1f679
  c01a1704000000b0aba369a434a824ac390aa7e7fba7eb
  c01a1705000000c0b9a369f038a824f0360aa7e7f6540b
  c01a1706000000d0c7a3693c3da82434340aa7fc064a07

  """

// Four hourly fixes, each within a minute of the hour.
pub const near_the_hour = """
  c01a1701000000978fa369a82ba824043c0aa7bae23f83
  c01a1702000000a09da369902fa82428360aa7420dc879
  c01a1703000000a4aba3697833a8244c300aa77bf2fb54
  c01a1704000000e9b9a3696037a824702a0aa728ae0901
  ffffffffffffffff

  """

// Eleven fixes, about fifteen minutes apart.
pub const quarter_hourly = """
  c01a1714000000118ca369e075a824b0cc09a75f1f328c
  c01a1715000000998fa369c879a824d4c609a7c4079389
  c01a17160000001693a369b07da824f8c009a7a9d77773
  c01a1717000000b696a3699881a8241cbb09a7f2264a5c
  c01a1718000000279aa3698085a82440b509a7e18e94ff
  c01a17190000009c9da3696889a82464af09a776bdcfd4
  c01a171a0000002ca1a369508da82488a909a75267da91
  c01a171b000000aba4a3693891a824aca309a7e52c0ddb
  c01a171c00000041a8a3692095a824d09d09a7ed7441da
  c01a171d000000beaba3690899a824f49709a7305c2614
  c01a171e0000003aafa369f09ca824189209a7ecd3220a

  """

// Six fixes that make ties for hourly ticks.
pub const halfway = """
  c01a17010000000485a369a82ba824043c0aa7d2ead17a
  c01a17020000000c8ca369902fa82428360aa7d0ef4c6b
  c01a17030000001493a3697833a8244c300aa7c601bcb2
  c01a17040000001c9aa3696037a824702a0aa7fade59c2
  c01a170500000024a1a369483ba82494240aa73b2befcb
  c01a1706000000a8a4a369303fa824b81e0aa71ccf5fbe

  """

// Records 6 to 9 have wrapped around, and lie before 1 to 5.
pub const quarter_hourly_ring = """
  c01a17060000001a93a369303fa824b81e0aa7f856db27
  c01a17070000009f96a3691843a824dc180aa781ac12b1
  c01a1708000000249aa3690047a82400130aa7db43580b
  c01a1709000000a99da369e84aa824240d0aa7c040697a
  ffffffffffffffff
  c01a17010000008181a369a82ba824043c0aa7a0816c32
  c01a17020000000685a369902fa82428360aa7343936fa
  c01a17030000008b88a3697833a8244c300aa7245f2021
  c01a1704000000108ca3696037a824702a0aa7f39d1081
  c01a1705000000958fa369483ba82494240aa7619a4ef0

  """

// Records 11 to 13 are a little off the hour, and a stale one is exactly on it.
pub const stale_on_the_hour = """
  c01a170b000000a48fa369b852a8246c010aa79eb151c3
  c01a170c000000cd9da369a056a82490fb09a72f601679
  c01a1703000000a09da3697833a8244c300aa75b482297
  c01a170d000000a6aba369885aa824b4f509a713be9c86

  """

// Three hourly fixes, and then erased memory.
pub const three_then_erased = """
  c01a1701000000978fa369a82ba824043c0aa7bae23f83
  c01a1702000000a09da369902fa82428360aa7420dc879
  c01a1703000000a4aba3697833a8244c300aa77bf2fb54
  ffffffffffffffff

  """
