# Reviews

## 2027-01-07, a second look (1fed9a3)

### One bug, seen only with a slowed disk
**One busy scanner can lock the others out for as long as it's fed.** It takes a disk whose sync is
slower than the gap between envelopes. Here `strace` adds 250 ms to each sync, and T1 gets five
envelopes a second for three minutes:

    intake init r
    for n in $(seq 900); do echo A$n; sleep 0.2; done |
      strace -f --seccomp-bpf -o /dev/null -e trace=fsync -e inject=fsync:delay_exit=250000 \
        intake scan r T1 > shown &
    sleep 2
    time (echo A1 | intake scan r T2)

- **The right answer:** T2 counts and flags `A1` within a few syncs. README.md says that several
  scanners can share a journal. The only waits that it and NOTES.md name are for a long run of
  unreadable or identical envelopes, and for a suspended run.
- **What it did:** in five tries, T2 took 5, 15, 35, 180 and 180 seconds. The last two ended only
  when T1's feed did. Two tries at closing another tray took 68 and 180 seconds. After 10 seconds,
  the waiting run says "waiting for the lock on r/journal: end the run that has it".
- **The harm:** an operator who keeps feeding sees no flags, and nothing is saved. Six scans were
  each fed 40 envelopes in this way and stopped by Ctrl-C. They had saved 0, 0, 0, 0, 7 and 37.
  Nothing that was shown was lost, and every run that was left to wait counted correctly.
- **How slow a disk:** with 60 ms a sync, one of four scanners at ten envelopes a second fell 28
  seconds behind. With 30 ms, one of eight at five a second fell 9 seconds behind. With no added
  delay, eight at ten a second all stayed within 0.1 s.

### What else was tried
All of it was on the built program, and it showed no other bug:

- 961 kills, I/O errors, full disks and short writes in `init`, `scan`, `close`, `restart` and
  `corrections`. Most came while the command was recovering from an earlier crash. Each change was
  whole or absent, and there whenever it was shown, and the next commands worked.
- 1,500 drawn trays with twins, torn barcodes and failed reads, fed by an operator who does as the
  screen says. There were 292 `UNSURE`s. Every tray closed at its true count, with the right places
  for its listed duplicates.
- Pseudo-terminals that were unplugged, not raw, non-blocking or fed a byte at a time. A socket and
  a deleted file as input. A scanner that was idle, and output that was unread, for three minutes.
- A backup put back during a scan and then grown by another scanner, and a folder that was copied,
  moved or set up again. Barcodes that look like JSON or options, and odd folder names.
- One barcode in 2,500 trays, 500,000 duplicates, and 1,000 jams in a tray of 100,000: each command
  took under 3 seconds.

Still not tried: a real scanner, a real slow disk, a real power cut, or a second user.

### For the owner to decide
These add to the nine below, and the worst are first.

1. **A scanner that frames its barcodes gets no flags.** With STX before each barcode and ETX after
   it, every line is an unreadable envelope, as NOTES.md says. A tray of two twins and another
   tray's barcode closed at 3, with only `unreadable at: 1, 2, 3`. Should `scan` tell a garbled line
   from a `NOREAD`?
2. **Two scans can read one device.** A second folder's scan isn't refused, and nor is one on a
   terminal that another has open as `--scanner /dev/tty`. In both cases the second scan counted all
   six envelopes, and the first counted none and gave no warning. And two scans on different
   terminals can't both use `--scanner /dev/tty`, since it's "in use".
3. **A refeed that's out of order can close with a wrong list.** Save `P Q R`, and refeed
   `P Q ? R S`, where the `?` is a new envelope that slipped ahead of `R`. It closes at the true
   count of 5 as `P Q R R S`, with "0 unreadable". The only sign is a false `DUPLICATE R`.
   README.md's proofs suppose that the order is kept, but its limits don't name this.
4. **One blind refeed of a short list brings advice to restart.** Save `A B C D E`, and refeed five
   `?`s. It says that the refeed "doesn't match", and that "there's too little to line up with",
   though `C D E` then lines up. A restart can clear a twin's flag, as case 3 below says.
5. **A port that isn't set up as README.md says can end a scan early, with exit code 0.** With
   `min 0 time 0` and `--scanner`, it prints its tally at the first pause in the feed. A port that
   isn't raw does so at a byte 4 that begins a line. Should `scan` check the port's settings?
6. **Two folders that share a journal by a hard link part after a killed sync.** With a `syncing.N`
   left in one, its next change replaces just its own journal. A barcode that's then scanned in both
   isn't flagged. A symbolic link from the journal to another folder is refused.
7. **`locks/` may keep a second user out.** NOTES.md asks for write access to the folder and the
   journal. With both writable by the group and a umask of 022, the first scan makes a `locks/` that
   the group can't write, and each new tray needs an entry there. Only the modes were seen.

## 2027-01-07, after `undo` (681478e)

**No bug found.** All of this was tried on the built program:

- 20,000 drawn scans, corrections, undos and restarts over two trays, with many twins and unreadable
  envelopes. Lists, exit codes, `undid` lines and receipts agreed with a separate model.
- A kill, an I/O error and a full disk at each file call of an `undo`. It was whole or absent, and
  there whenever it was shown. Of six undos at once, one was taken.
- 240 signals and kills in mid-feed, beside a second scanner. Nothing that was shown was lost, and
  only a kill lost a scan that had been read. Also `nohup`, and a terminal that went away.
- Odd codes, names and numbers, a 20 MB line, links, closed standard streams, one folder inside
  another, the program piped into itself, and a journal that was cut, zeroed, moved or replaced.
- A million envelopes in 2,500 trays, with a journal line for each: under 0.5 s and 284 MB a
  command. Sixteen patterns of unreadable and repeated scans, in a tray of 20,000: each judged
  within 0.1 s.

Not tried: a real scanner, a real power cut, or two users sharing a folder.

### For the owner to decide
Each of these was seen. They follow the notes, or are cases that the program can't tell from normal
use, but they could hurt. The worst are first.

1. **`undo` of an `insert` can drop an envelope that was scanned since, and its flag.** Scan
   `A B C`, `insert 4 '?'` by mistake, and refeed `A B C A E`. The second `A` fills in number 4, and
   is flagged. `undo` prints `undid inserted 4 ?` and leaves `A B C E`. The hand count of 5 then
   fails, but once staff insert a `?` to meet it, the receipt doesn't mention `A` at all. NOTES.md
   chooses this, though the ticket and "Correcting a tray" say that later scans stay. Undoing a
   `key` to `?` likewise puts the old barcode over one that a rescan has read. Should `undo` refuse,
   or name the barcode that it drops?
2. **Damage at the journal's end can lose any number of trays.** README.md speaks of a last line.
   With three trays saved and one closed, zeros from byte 40 to the end make `status` and
   `duplicates` print nothing and exit with 0. The next scan says that it dropped 389 bytes "of a
   write that a crash cut short", and counts a barcode of the closed tray with no flag. A journal
   that's cut at a line's end, as a partial copy may be, gets no message at all. Should the reading
   commands warn, and the dropped bytes be kept?
3. **`restart` can clear a real twin's flag, and the receipt doesn't name it.** Scan `A B A`, which
   is flagged, `restart`, and feed `A B ?`. The tray closes at 3 with no `DUPLICATE`, and only
   `unreadable at: 3` and `correction: restarted`. README.md's limits name just `remove` and `key`,
   which clear such a flag too, but leave the barcode on the receipt.
4. **Half a line spoils a `JAM` in mid-tray too, and then nothing is held.** The lines
   `JAM A B C DJAM B C D1`, where the scanner broke off after `D`, count 7 envelopes for 4 and exit
   with 0. NOTES.md has the joined line held, which is only so before the first `JAM`. As with a
   forgotten `JAM`, the flags and the hand count show it.
5. **`undo` of a `remove` lists envelopes twice if a refeed has counted them again.** This is the
   open question in NOTES.md. Scan `A B C ? ?`, `remove 4 5`, refeed `A B C D E` and `undo`. That
   gives 7 envelopes for 5, with no flag or warning until the hand count.
6. **A correction can be saved though its command exits with 2,** as when its output goes to a full
   disk. Repeating a `pull` would then take a second envelope. README.md says to look at
   `corrections` only after a crash.
7. **A slip can flag a good envelope for good.** With `A` in T1, keying `A` in T2 and undoing it
   leaves `DUPLICATE A` on T1's later receipts, since every barcode stays seen. And a wrong `pull`
   that's followed by another correction can't be undone, so inserting it again flags it as a twin.
8. **Other named limits behave as README.md says, and only the hand count shows them.** Twins of the
   last two envelopes that begin a refeed are taken for rescans, with no flag. Another tray's scans
   behind a `JAM` that was left waiting are counted in an empty tray.
9. **A journal that's moved away during a scan is replaced by an empty file.** The scan stops, and
   nothing is lost. But `init` then succeeds without mending it, and `status` says that the journal
   is damaged at line 1, until the real one is put back.
