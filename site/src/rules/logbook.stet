// The stars that a dive earns, and the best that a player has done in each reef.
import json { Json }
import ./waters { Waters }

pub table Star | title: Str {
  every_pearl  | "Every pearl"
  no_scrapes   | "Every pearl, without a scrape"
  within_par   | "Every pearl, within par"
}

pub data Score {
  pearls: Int,
  out_of: Int,
  scrapes: Int,
  presses: Int,
  par: Int,
  times_wound_back: Int,
}

pub fn Score.earns(self, star: Star) -> Bool {
  // Keeping away from the valve is no way to earn a star.
  claim if result { @pearls == @out_of }
  claim if result and star == :no_scrapes { @scrapes == 0 }
  claim if result and star == :within_par { @presses <= @par }

  // Winding back costs the second and third stars, but never the first.
  spec is_unbroken = @times_wound_back == 0
  claim if result and star != :every_pearl { is_unbroken }
  claim if @pearls == @out_of and star == :every_pearl { result }

  // An unbroken dive that does as well as the pilot's earns them all.
  claim if is_unbroken and @pearls == @out_of and @scrapes == 0 and @presses <= @par { result }

  @pearls == @out_of and match star {
    :every_pearl => true
    :no_scrapes => @times_wound_back == 0 and @scrapes == 0
    :within_par => @times_wound_back == 0 and @presses <= @par
  }
}

// Stars can be earned on different dives.
pub data Entry {
  pearls: Int = 0,
  every_pearl: Bool = false,
  no_scrapes: Bool = false,
  within_par: Bool = false,
}

Entry is Json

pub fn Entry.has(self, star: Star) -> Bool {
  match star {
    :every_pearl => @every_pearl
    :no_scrapes => @no_scrapes
    :within_par => @within_par
  }
}

// The entries are kept by the name of their waters.
pub data Logbook { entries: Map<Text, Entry> = Map() }
pub Logbook is Json

pub fn Logbook.entry(self, waters: Waters) -> Entry { @entries.get(waters.name) else Entry {} }

pub fn Logbook.record(edit self, waters: Waters, score: Score) {
  // A poor dive never takes anything away.
  claim @entry(waters).pearls == max(old @entry(waters).pearls, score.pearls)
  claim every star: Star {
    @entry(waters).has(star) == ((old @entry(waters)).has(star) or score.earns(star))
  }

  claim every other: Waters { other == waters or @entry(other) == (old self).entry(other) }

  best = @entry(waters)
  @entries[waters.name] = Entry {
    pearls: max(best.pearls, score.pearls),
    every_pearl: best.every_pearl or score.earns(:every_pearl),
    no_scrapes: best.no_scrapes or score.earns(:no_scrapes),
    within_par: best.within_par or score.earns(:within_par),
  }
}

// The reef to offer first, which is the earliest that still has pearls to find.
pub fn Logbook.suggestion(self) -> Waters {
  Waters.all.first_where(waters => not @entry(waters).every_pearl) else :uncharted
}
