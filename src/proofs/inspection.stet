// Why counting a number's citations episode by episode counts the wrong samples that have it.
part of inspection

proof fn citations_add_up(all: [Episode], number: Int) {
  claim all.sum(episode => episode.times_cited(number))
    == all
      .flat_map(episode => episode.mismatches)
      .count(mismatch => mismatch.sample.number == number)
}

proof fn episodes_cite_the_wrong(strip: Strip, number: Int) {
  claim strip.episodes.sum(episode => episode.times_cited(number)) == strip.count_wrong(number)

  citations_add_up(strip.episodes, number)
  found = strip.episodes.flat_map(episode => episode.mismatches)
  prove found.count(mismatch => mismatch.sample.number == number)
    == found.map(mismatch => mismatch.sample).count(sample => sample.number == number)
}
