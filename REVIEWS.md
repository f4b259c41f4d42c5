# Reviews

## 2027-01-07, after `undo` (681478e)

**No bug found.** All of this was tried on the built program:

- 20,000 drawn scans, corrections, undos and restarts over two trays, with many twins and unreadable
  envelopes. Lists, exit codes, `undid` lines and receipts agreed with a separate model.
- A kill, an I/O error and a full disk at each file call of an `undo`. It was whole or absent, and
  there whenever it was shown. Of six undos at once, one was taken.
- 240 signals and kills in mid-feed, beside a second scanner. Nothing that was shown was lost, and
  only a kill lost a scan that had been read. Also `nohup`, and a terminal that went away.
- Odd codes, names and numbers, a 20 MB line, links, closed standard streams, one folder inside
  another, the program piped into itself, and a journal that was cut, zeroed, moved or replaced.
- A million envelopes in 2,500 trays, with a journal line for each: under 0.5 s and 284 MB a
  command. Sixteen patterns of unreadable and repeated scans, in a tray of 20,000: each judged
  within 0.1 s.

Not tried: a real scanner, a real power cut, or two users sharing a folder.

### For the owner to decide
Each of these was seen. They follow the notes, or are cases that the program can't tell from normal
use, but they could hurt. The worst are first.

1. **`undo` of an `insert` can drop an envelope that was scanned since, and its flag.** Scan
   `A B C`, `insert 4 '?'` by mistake, and refeed `A B C A E`. The second `A` fills in number 4, and
   is flagged. `undo` prints `undid inserted 4 ?` and leaves `A B C E`. The hand count of 5 then
   fails, but once staff insert a `?` to meet it, the receipt doesn't mention `A` at all. NOTES.md
   chooses this, though the ticket and "Correcting a tray" say that later scans stay. Undoing a
   `key` to `?` likewise puts the old barcode over one that a rescan has read. Should `undo` refuse,
   or name the barcode that it drops?
2. **Damage at the journal's end can lose any number of trays.** README.md speaks of a last line.
   With three trays saved and one closed, zeros from byte 40 to the end make `status` and
   `duplicates` print nothing and exit with 0. The next scan says that it dropped 389 bytes "of a
   write that a crash cut short", and counts a barcode of the closed tray with no flag. A journal
   that's cut at a line's end, as a partial copy may be, gets no message at all. Should the reading
   commands warn, and the dropped bytes be kept?
3. **`restart` can clear a real twin's flag, and the receipt doesn't name it.** Scan `A B A`, which
   is flagged, `restart`, and feed `A B ?`. The tray closes at 3 with no `DUPLICATE`, and only
   `unreadable at: 3` and `correction: restarted`. README.md's limits name just `remove` and `key`,
   which clear such a flag too, but leave the barcode on the receipt.
4. **Half a line spoils a `JAM` in mid-tray too, and then nothing is held.** The lines
   `JAM A B C DJAM B C D1`, where the scanner broke off after `D`, count 7 envelopes for 4 and exit
   with 0. NOTES.md has the joined line held, which is only so before the first `JAM`. As with a
   forgotten `JAM`, the flags and the hand count show it.
5. **`undo` of a `remove` lists envelopes twice if a refeed has counted them again.** This is the
   open question in NOTES.md. Scan `A B C ? ?`, `remove 4 5`, refeed `A B C D E` and `undo`. That
   gives 7 envelopes for 5, with no flag or warning until the hand count.
6. **A correction can be saved though its command exits with 2,** as when its output goes to a full
   disk. Repeating a `pull` would then take a second envelope. README.md says to look at
   `corrections` only after a crash.
7. **A slip can flag a good envelope for good.** With `A` in T1, keying `A` in T2 and undoing it
   leaves `DUPLICATE A` on T1's later receipts, since every barcode stays seen. And a wrong `pull`
   that's followed by another correction can't be undone, so inserting it again flags it as a twin.
8. **Other named limits behave as README.md says, and only the hand count shows them.** Twins of the
   last two envelopes that begin a refeed are taken for rescans, with no flag. Another tray's scans
   behind a `JAM` that was left waiting are counted in an empty tray.
9. **A journal that's moved away during a scan is replaced by an empty file.** The scan stops, and
   nothing is lost. But `init` then succeeds without mending it, and `status` says that the journal
   is damaged at line 1, until the real one is put back.
