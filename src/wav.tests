import codec

expect codec.hex(header(2))
  == "524946462c00000057415645666d7420100000000100020080bb000000ee0200040010006461746108000000"

expect encode([Frame { left: 1.0, right: -1.0 }, Frame { left: 0.25, right: 7.0 }])
  == [0xff, 0x7f, 0x01, 0x80, 0x00, 0x20, 0xff, 0x7f]
