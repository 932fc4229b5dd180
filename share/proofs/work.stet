// The lemmas that tie a run's quick count of its trees to the one that goes tag by tag.
part of work

proof fn each_watered_tree_counts(run: Run) {
  spec counted = count_unskipped(run.tags.first, run.tags.last, run.skipped)
  claim (counted > 0) == any tag: Tag { run.waters(tag) }

  spec all = range_list(run.tags.first, run.tags.last + 1)
  count_range(all, tag => not run.skipped.any(it => it == tag))
  prove every tag: Tag {
    if run.waters(tag) { counted > 0 }
  } by {
    if run.waters(tag) { prove all[tag - run.tags.first] == tag }
  }
}

proof fn each_skip_counts_once(range: TagRange, skipped: [Tag]) {
  require every j in 0..skipped.size {
    every i in 0..j { skipped[i] < skipped[j] }
  }

  claim count_unskipped(range.first, range.last, skipped)
    == range.count() - skipped.count(tag => range.has(tag))

  if skipped.last() is some(last) {
    spec rest = skipped[..skipped.size - 1]
    spec all = range_list(range.first, range.last + 1)
    each_skip_counts_once(range, rest)
    if range.has(last) {
      count_differs_at(
        all,
        last - range.first,
        tag => not skipped.any(it => it == tag),
        tag => not rest.any(it => it == tag),
      )
    }
  }
}
