# Machine files

A *number* is an unsigned LEB128 varint. A *list* is a number that counts its items, and then the items.

| Part | Encoding |
|-|-|
| Signature | The four bytes `SCMF` |
| Version | One byte, which is 1 |
| Symbol table | A list of names. Each is a list of UTF-8 bytes, in NFC, and no two are the same. |
| Transducers | A list, with one for each rule, in the order that they apply |
| Checksum | The CRC-32 of all the bytes before it, as in gzip, in four bytes with the lowest first |

A *symbol* is a number: a position in this file's symbol table. All positions count from 0.

No name is written with `ɡ` (U+0261), but older files have it, and it's read as `g`. If two of a
transducer's sounds then have one name, their columns are merged, as src/merging.stet explains.

## A transducer
| Part | Encoding |
|-|-|
| Sounds | A list of n different symbols. A sound's position in this list is its *column*. Column n stands for any other sound. |
| Lookahead | A list of at least one lookahead state. Each is a number, its *hint*, and then a list with the next lookahead state for each of the n + 1 columns. |
| States | A list of at least one state. Each is a list of *rows*, one for each hint, and then its *ending*. All have the same number of rows. |

A row is a list with an arc for each of the n + 1 columns. An arc is its *output*, and then the position of the next state. An output or an ending is a list of columns below n.

To run a word:
1. Read it from right to left, starting in lookahead state 0. Give each sound the hint of the state that it leads to.
2. Read it from left to right, starting in state 0. For each sound, take the arc in its hint's row and its own column, and write that arc's output. In column n, then write the sound itself.
3. Write the last state's ending.

## An example
This is `p > b`.

    53 43 4d 46 01              SCMF, version 1
    02 01 70 01 62              two names: p and b
    01                          one transducer
    02 00 01                    its sounds are p and b
    02                          two lookahead states
    00 03 01 00 00                hint 0. Column p leads to state 1, and the others to 0
    01 03 01 00 00                hint 1, with the same moves
    01 02                       one state, with two rows
    03 01 00 00 01 01 00 00 00    for hint 0: p writes p, b writes b, and all stay in state 0
    03 01 01 00 01 01 00 00 00    for hint 1: the same, but p writes b
    00                            the ending is empty
    c9 ab 17 e3                 the checksum
