import ./helpers { scans_of }

// Feeds scans until there's a verdict.
fn judge(saved: [Scan], fed: [Scan]) -> Verdict {
  var refeed = Refeed.new(saved)
  for scan in fed {
    refeed.add(scan)
    verdict = refeed.verdict()
    if verdict is not :undecided { return verdict }
  }

  :undecided
}

fn judge_words(saved: Str, fed: Str) -> Verdict { judge(scans_of(saved), scans_of(fed)) }

test "a refeed lines up with the saved tail" {
  expect judge_words("A B C D E", "C D") == :undecided
  expect judge_words("A B C D E", "C D E") == :aligned(3)
  expect judge_words("A B", "A B C") == :aligned(2)
}

test "a code may be unreadable on either pass, or on both" {
  expect judge_words("A B ? D E", "B C ? E F") == :aligned(4)
  expect judge_words("A B C ?", "B C ? E") == :aligned(3)
  expect judge_words("A B C D", "? C D") == :aligned(3)
}

test "a refeed with too little in common is refused" {
  expect judge_words("A B C", "D") == :unsure(:no_match, 0)
  expect judge_words("A B C", "C D") == :unsure(:too_few_matches, 1)
  expect judge_words("A B ? ?", "? ? E F") == :unsure(:no_match, 4)
  expect judge_words("A B C D", "B D C") == :unsure(:no_match, 0)
}

test "duplicates in the tail need a longer overlap" {
  expect judge_words("X A B A B", "A B A B") == :unsure(:several_overlaps, 4)
  expect judge_words("X A B A B", "A B C") == :aligned(2)
  expect judge_words("X A B A B", "X A B A B") == :aligned(5)
  expect judge_words("X A A", "A A") == :unsure(:several_overlaps, 2)
}

test "a longer overlap that has no match yet still gets its turn" {
  expect judge_words("? ? C A B", "A B") == :undecided
  expect judge_words("? ? C A B", "A B C A B") == :unsure(:several_overlaps, 5)
}

test "the advice is a unique barcode beyond the doubt" {
  expect suggest_start(scans_of("A B C D E"), 0) == 2
  expect suggest_start(scans_of("A B C D E"), 3) == 1
  expect suggest_start(scans_of("X ? A B A B"), 0) == 0
  expect suggest_start(scans_of("A B ?"), 0) == 0
  expect suggest_start(scans_of(each("", "A", "? A ?", "A B A B")), 0) is none
}

test "the advice goes back past whatever unreadable envelopes could hide" {
  // If the tray ends here, B C D could be its first three envelopes.
  expect judge_words("? ? ? A B C D", "B C D") == :undecided
  expect suggest_start(scans_of("? ? ? A B C D"), 0) == 3

  // In these two, an unreadable envelope turns out to be a duplicate of the last.
  expect judge_words("P Q X ? M ? N", "X N M O N") is :unsure(:several_overlaps, _)
  expect suggest_start(scans_of("P Q X ? M ? N"), 0) == 1
  expect judge_words("A ? B", "A B B") is :unsure(:several_overlaps, _)
  expect suggest_start(scans_of("A ? B"), 0) is none
}

test "backing up past the advice, to a true duplicate, can be ambiguous" {
  expect suggest_start(scans_of("A X B A"), 0) == 1
  expect judge_words("A X B A", "X B A") == :aligned(3)
  expect judge_words("A X B A", "A X B A") == :unsure(:several_overlaps, 4)
}

// Every list of this size over three barcodes and a failed read.
fn all_lists(size: Int) -> List<List<Scan>> {
  if size == 0 { return [[]] }
  all_lists(size - 1).flat_map(list => scans_of("A B C ?").map(scan => list + [scan]))
}

// Tries each place where the refeed could have begun, and returns each overlap that fits with its
// matches, longest first. Returns none while one is unfinished.
fn plain_overlaps(saved: [Scan], fed: [Scan]) -> List<(Int, Int)>? {
  var overlaps = List<(Int, Int)>()
  for start in 0..saved.size {
    var matches = 0, conflicts = 0
    for i, again in fed {
      if saved.get(start + i) is some(:code(first)) and again is :code(second) {
        if first == second { matches += 1 } else { conflicts += 1 }
      }
    }

    if conflicts > 0 { continue }
    if start + fed.size < saved.size { return none }
    overlaps.push((saved.size - start, matches))
  }

  overlaps
}

test "every small case agrees with a plain search" {
  refeeds = all_lists(each(1..=4))
  for saved in all_lists(each(0..=4)) {
    for fed in refeeds {
      var refeed = Refeed.new(saved)
      for scan in fed { refeed.add(scan) }
      verdict = refeed.verdict()
      overlaps = plain_overlaps(saved, fed) else {
        expect verdict == :undecided
        continue
      }

      match overlaps.filter(((_, matches)) => matches > 0) {
        [] => expect verdict is :unsure(:no_match, _)
        [(_, 1)] => expect verdict is :unsure(:too_few_matches, _)
        [only] if only == overlaps[0] => expect verdict is :aligned(found) and found == only.0
        else => expect verdict is :unsure(:several_overlaps, _)
      }
    }
  }
}

// Every way that a clean pass could read these envelopes, with D as a barcode that's new.
fn clean_reads(scans: [Scan]) -> List<List<Scan>> {
  last = scans.last() else return [[]]
  choices: List<Scan> = if last is :unreadable { scans_of("A B C D") } else { [last] }
  clean_reads(scans[..scans.size - 1]).flat_map(list => choices.map(scan => list + [scan]))
}

fn always_lines_up(saved: [Scan], at: Size) -> Bool {
  clean_reads(saved[at..]).all(fed => judge(saved, fed) == :aligned(fed.size))
}

test "in every small case, the advice works, and there's some unless nothing would" {
  reach = each(0, 3)
  for saved in all_lists(each(0..=5)) {
    if suggest_start(saved, reach) is some(at) {
      expect saved.size - at > reach and always_lines_up(saved, at)
    } else {
      for at in 0..saved.size - reach {
        is_easy_to_find = saved[at] is :code(_) and saved.count(scan => scan == saved[at]) == 1
        expect not (is_easy_to_find and always_lines_up(saved, at))
      }
    }
  }
}
