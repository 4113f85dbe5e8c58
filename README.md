# Bytes Nobody Reads

`unread` replays a trace of a program's allocations, copies, reads and writes.

## The trace

A trace is text with one event on each line, in the order they happened.

| Line | Meaning |
|-|-|
| `alloc ADDRESS SIZE SITE` | A block is allocated. The rest of the line names its call site. |
| `realloc OLD NEW SIZE` | A block is moved or resized. It keeps its site and its history. |
| `free ADDRESS` | A block is freed. |
| `read ADDRESS SIZE` | Bytes are read. |
| `write ADDRESS SIZE` | Bytes are written. |
| `copy TO FROM SIZE` | Bytes are copied, as by `memcpy` or `memmove`. |

Numbers are decimal, or hexadecimal after `0x`. Addresses have 64 bits, and sizes go up to 2^56.
Blank lines and lines that begin with `#` are skipped.
