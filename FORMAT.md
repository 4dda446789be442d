# Machine files

A *number* is an unsigned LEB128 varint. A *list* is a number that counts its items, and then the items.

| Part | Encoding |
|-|-|
| Signature | The four bytes `SCMF` |
| Version | One byte, which is 1 |
| Symbol table | A list of names. Each is a list of UTF-8 bytes, in NFC, and no two are the same. |
| States | A list of at least one state |
| Checksum | The CRC-32 of all the bytes before it, as in gzip, in four bytes with the lowest first |

A *symbol* is a number: a position in this file's symbol table, from 0. States are numbered in the same way.

With n names in the table, a state is n + 1 arcs and then its *ending*, which is a list of symbols. An arc is the list of symbols that it writes, and then the number of the next state.

A word starts in state 0. For each sound, take the arc whose position is that sound's symbol. For a sound that the table lacks, take the last arc, and write the sound itself after that arc's symbols. When the word ends, write the state's ending.

## An example
This is `p > b`.

    53 43 4d 46 01    SCMF, version 1
    02 01 70 01 62    two names: p and b
    01                one state
    01 01 00            p writes b, and goes to state 0
    01 01 00            b writes b, and goes to state 0
    00 00               any other sound writes only itself, and goes to state 0
    00                  the ending is empty
    10 81 6f 58       the checksum
