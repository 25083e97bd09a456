# The settings of a motor drive: a header, a bank with its backup, and a seal around it all.
size 64
endian little

seal         at 0x00+4     = crc32 of 0x00..0x40 with self=zero
version      at 0x04+1
not_version  at 0x05+1     = mirror of version with invert
header_sum   at 0x0f+1     = sum of 0x04..0x0f with negate

bank         at 0x10..0x28
hours        at 0x18..0x20   # four 16-bit counters, one for each speed
hours_total  at 0x20+4     = total of hours with item=2
bank_crc     at 0x26+2     = crc16-modbus of 0x10..0x26

backup       at 0x28..0x40 = mirror of bank
