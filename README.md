# Patient Floppy Drive Driver

Rescues an old floppy disk of unknown format, in a simulated drive. It works the motor and head
through an invented controller's registers and interrupts, and learns the data rate, track spacing
and layout from the sector headers. It takes sectors as they pass, and retries the difficult ones
later, from alternate directions. A healthy 1.44 MB disk takes 176 revolutions for its 160 tracks.

    stet build
    tmp/main disks/letters.json tmp/rescued

That saves tmp/rescued/disk.img, which has the sectors in order of cylinder, side and number, and
tmp/rescued/map.txt, which it also prints:

    250 kbit/s, 40 double-spaced cylinders, 2 sides, sectors 1-9 of 512 bytes
    Recovered 715 of 720 sectors in 116.9 revolutions.

    cylinders  side 0     passes  side 1     passes
            0  +++.+....       3  .........       1
            1  .+++++.++       3  .........       1
         2-10  .........       1  .........       1
           11  ..++++...       2  ..++++...       2
        12-19  .........       1  .........       1
        20-22  .........       1  ......H..       5
        23-29  .........       1  .........       1
           30  .D.......       5  .........       1
        31-38  .........       1  .........       1
           39  .........       1  ........A       5

    .  recovered on the first pass
    +  recovered on a retry
    D  data missing or with a bad checksum
    A  header gives another address
    H  header missing or with a bad checksum

    These bytes of the image were lost, and are zeros:
      192000-192511
      201216-201727
      210432-210943
      276992-277503
      368128-368639

`--passes N` is the most passes that any track may get, 5 by default. `--contents FILE` puts your own
bytes on the simulated disk, where each sector otherwise holds a label.

| Exit code | Meaning |
|-|-|
| 0 | Every sector of the layout that was found is recovered |
| 1 | Some were lost, or no layout was found |
| 2 | The job didn't start: bad input, or the folder already has an image or a map |
| 3 | The results couldn't be saved |
| 4 | The disk was changed. What came before that is saved |

## Describing a disk
The JSON file is read only by the simulator. The driver sees nothing but src/controller.stet.

| Member | Meaning |
|-|-|
| `rate` | 250, 300, 500 or 1000 kbit/s |
| `cylinders`, `spacing` | How many, and 1 (the default) or 2 steps apart, within 84 positions |
| `sides` | 1 or 2 |
| `sectors`, `sector_size` | 4 or more that fit on a track, of 128, 256, 512 or 1024 bytes |
| `first_sector`, `interleave`, `skew` | Optional: 1, 1 and 0 |
| `swap_after_ms` | Optional: when another disk of the same format is put in |
| `damage`, `seed` | Optional: a list of faults, and the seed for their luck |

A `fault` is `bad_data`, `bad_header`, `no_data_mark`, `wrong_cylinder`, `wrong_side` or `erased`.
`cylinders` and `sectors`, each as `[first, last]`, and `side` narrow where it is. `percent` says how
often it shows, and `unless_moving` (`inward` or `outward`) names an approach that avoids it.

## What's proved
These hold whatever the controller answers.
- A sector can only be kept if its header and its data both end with their checksums, and it's only
  found under the address in that header. A header and data that are good are accepted.
- No track is given more passes than allowed, and nothing is read outside a pass.
- No track is retried until every track, at the spacing that the driver settled on, has had a first
  pass. A job that ends without a disk change has left none out.
- A sector is kept only if the drive has said, since reading it, that the disk hasn't changed. Once
  it says otherwise, it gets no more commands, and the job ends as changed.
- A job that ends leaves the motor off.

## What's only tested
- That the checksum is CRC-16/CCITT. Like any 16-bit checksum, it can miss about one in 65,536
  heavily garbled readings. The simulator's damage is of a kind that it always catches.
- Finding the rate, spacing and layout, pairing data with its own header, and putting each sector in
  its place in the image and on the map.
- That a pass reaches the track it was meant for, how long it lasts, and how many revolutions a job
  takes. The tests read these from the simulated drive's own record.
- That an earlier rescue is never overwritten, and that an image is whole and has its map even after
  a crash.

The simulated drive checks at run time that the head never hits a stop, and that nothing is read
before the motor and head are steady. NOTES.md says what the driver can't notice.
