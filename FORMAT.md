# The model file, version 1
A file holds one cube of rock as an octree. It has a header, then all the parents, then all the
leaves, and nothing else. Numbers are little-endian, and there is no padding. A *link* is a u32: the
offset of a node's first byte from the start of the file. So a file is smaller than 4 GiB.

## Header, 28 bytes
| Offset | Type | Holds |
|-:|-|-|
| 0 | 4 bytes | `QBM1` in ASCII |
| 4 | i32 | The elevation of the cube's base, in millimetres, within 1,000 km of 0 |
| 8 | u32 | The edge of the smallest possible cell, in millimetres, at least 1 |
| 12 | u32 | Levels: how many times the cube may be halved |
| 16 | u32 | The number of parents |
| 20 | u32 | The number of leaves |
| 24 | link | The root, which is the whole cube. It may be a leaf |

The cube's edge is the smallest cell's edge × 2^levels, and is at most 1,000 km.

## Parent, 32 bytes
Eight links, one for each child. A child is a cube with half of its parent's edge.

| Children | Half | In this order |
|-|-|-|
| 0 to 3 | lower | south-west, south-east, north-west, north-east |
| 4 to 7 | upper | the same |

## Leaf, 6 bytes
| Offset | Type | Holds |
|-:|-|-|
| 0 | u16 | Density, in kilograms per cubic metre. Air is a leaf with a density of 0 |
| 2 | u32 | Grade, in parts per million by mass, from 0 to 1,000,000 |

## Links
The parents may be in any order, and so may the leaves. A file is sound only if:
- every link leads to the first byte of a node. There is no null link;
- no two links lead to the same node, even if the rock is the same, and none leads back to the
  parent that holds it or to one of its ancestors;
- every node can be reached from the root;
- no cell of the smallest size is a parent.

There is no checksum. Changing any one link breaks one of these rules, but a changed density, or two
links that have swapped places, may not.

## An example
This is a 2 m cube whose base is at -1 m. Its lower half is 2.5 t/m³ at 90%, and the rest is air.

    offset
       0   51 42 4d 31                  QBM1
       4   18 fc ff ff                  base: -1,000 mm
       8   e8 03 00 00  01 00 00 00     smallest cell: 1,000 mm. 1 level
      16   01 00 00 00  08 00 00 00     1 parent, 8 leaves
      24   1c 00 00 00                  the root is at 28
      28   3c 00 00 00  42 00 00 00 …   its children are at 60, 66, 72, 78, 84, 90, 96 and 102
      60   c4 09 a0 bb 0d 00            2,500 kg/m³ and 900,000 ppm, four times
      84   00 00 00 00 00 00            air, four times
