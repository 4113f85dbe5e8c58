# A request is received into a large buffer, and its header is parsed from a copy.
alloc 0x1000 4096 net.c:40
write 0x1000 120
alloc 0x3000 64 parse.c:12
copy 0x3000 0x1000 64
free 0x1000
read 0x3000 48

# A log line reuses the buffer's address, and is never printed.
alloc 0x1000 200 log.c:8
write 0x1000 200
free 0x1000

# Each particle has a position that's used, an age that's only set, and a field that's forgotten.
alloc 0x4000 96 particles.c:21
write 0x4000 12
write 0x4018 12
write 0x4030 12
write 0x4048 12
read 0x4000 8
read 0x4018 8
read 0x4030 8
read 0x4048 8
