# Machine files

A *number* is an unsigned LEB128 varint. A *list* is a number that counts its items, and then the items.

| Part | Encoding |
|-|-|
| Signature | The four bytes `SCMF` |
| Version | One byte, which is 1 |
| Symbol table | A list of names. Each is a list of UTF-8 bytes, in NFC, and no two are the same. |
| Transducers | A list, with one for each rule, in the order that they apply |
| Checksum | The CRC-32 of all the bytes before it, as in gzip, in four bytes with the lowest first |

A *symbol* is a number: a position in this file's symbol table. All positions count from 0.

## A transducer
| Part | Encoding |
|-|-|
| Sounds | A list of n different symbols. A sound's position in this list is its *column*. Column n stands for any other sound. |
| States | A list of at least one state |

A state is an arc for each of the n + 1 columns, and then its *ending*, which is a list of columns below n. An arc is such a list, which it writes, and then the position of the next state.

A word starts in state 0. For each sound, take the arc in that sound's column. In column n, write the sound itself after the arc's output. When the word ends, write the state's ending.

## An example
This is `p > b`.

    53 43 4d 46 01    SCMF, version 1
    02 01 70 01 62    two names: p and b
    01                one transducer
    02 00 01          its sounds are p and b
    01                one state
    01 01 00            p writes b, and goes to state 0
    01 01 00            b writes b, and goes to state 0
    00 00               any other sound writes only itself, and goes to state 0
    00                  the ending is empty
    70 52 08 cb       the checksum
