# Another run of demo.trace's program, which receives and reads three requests.
alloc 0x1000 4096 net.c:40
write 0x1000 90
read 0x1000 90
free 0x1000

alloc 0x1000 4096 net.c:40
write 0x1000 200
read 0x1000 200
free 0x1000

alloc 0x1000 4096 net.c:40
write 0x1000 1500
read 0x1000 1500
free 0x1000
