// The benches and grade bands that the planner asks for.
import ./cuts { Cuts }
import ./options { BadOption, parse_grade }
import ./rock { pure_grade }
import ./units { Metres, Percent, metres_text, percent_text }

// Elevations are in millimetres, and cut-offs in parts per million.
pub data Plan { elevations: Cuts, cutoffs: Cuts }

pub spec fn Plan.has_bench(self) -> Bool { @elevations.points.size >= 2 }

// Each argument is a list of numbers with commas between them, in any order.
pub fn Plan.parse(benches: Str, bands: Str) -> Plan {
  claim never panics
  claim terminates
  claim if succeeds { result.has_bench() }
  claim succeeds or parse_elevations failed _ or parse_cutoffs failed _

  Plan {
    elevations: parse_elevations(benches.split(',').list()),
    cutoffs: parse_cutoffs(bands.split(',').list()),
  }
}

fn parse_elevations(words: [Str]) -> Cuts {
  claim if succeeds {
    every z: Int {
      result.points.has(z) == any word in words { is_elevation(word, z) }
    }
  }

  // A list is only refused for being too short, or for a word that's no elevation or repeats one.
  claim if fails {
    words.size < 2
      or (any word in words { Metres.read(word.trim()) is none })
      or any z: Int { words.count(word => is_elevation(word, z)) >= 2 }
  }

  var points = List<Int>()
  for at, word in words {
    invariant every z: Int {
      points.count(point => point == z) == words[..at].count(done => is_elevation(done, z))
    }

    metres = Metres.read(word.trim()) else fail BadOption {
      message: "--benches: \"{word}\" isn't an elevation in metres, with up to 3 decimal places",
    }

    points.push(metres.units)
  }

  if points.size < 2 {
    fail BadOption {
      message: "--benches needs at least two elevations, a bench's floor and its top",
    }
  }

  Cuts(points) catch e {
    fail BadOption { message: "--benches has {metres_text(e.point)} twice" }
  }
}

fn parse_cutoffs(words: [Str]) -> Cuts {
  claim if succeeds {
    every grade: Int {
      result.points.has(grade) == any word in words { is_cutoff(word, grade) }
    }
  }

  // A list is only refused for a word that's no percentage, or repeats a cut-off.
  claim if fails {
    (any word in words { not is_percentage(word) })
      or any grade: Int { words.count(word => is_cutoff(word, grade)) >= 2 }
  }

  var points = List<Int>()
  for at, word in words {
    invariant every grade: Int {
      points.count(point => point == grade) == words[..at].count(done => is_cutoff(done, grade))
    }

    // The bands always run from 0 to 100%, so naming either end cuts nothing.
    cutoff = parse_grade("--bands", word)
    if 0 < cutoff < pure_grade { points.push(cutoff) }
  }

  Cuts(points) catch e {
    fail BadOption { message: "--bands has {percent_text(e.point)} twice" }
  }
}

// Returns a layer's floor and ceiling. The layers outside the benches have only one of them.
pub fn Plan.layer_limits(self, layer: Int) -> (Int?, Int?) {
  claim if 0 <= layer <= @elevations.points.size {
    every z: Int {
      @elevations.is_in(z, layer) == ((result.0 else z) <= z and z < (result.1 else z + 1))
    }
  }

  (@elevations.points.get(layer - 1), @elevations.points.get(layer))
}

// Returns the grades that a band runs from and to.
pub fn Plan.band_limits(self, band: Int) -> (Int, Int) {
  claim if 0 <= band <= @cutoffs.points.size {
    every grade in 0..1_000_000 {
      @cutoffs.is_in(grade, band) == (result.0 <= grade < result.1)
    }
  }

  (@cutoffs.points.get(band - 1) else 0, @cutoffs.points.get(band) else pure_grade)
}

// The rest is for the claims.

spec fn is_elevation(word: Str, millimetres: Int) -> Bool {
  Metres.read(word.trim()) is some(metres) and metres.units == millimetres
}

spec fn is_percentage(word: Str) -> Bool {
  Percent.read(word.trim()) is some(percent) and 0 <= percent.units <= 1_000_000
}

spec fn is_cutoff(word: Str, grade: Int) -> Bool {
  0 < grade < 1_000_000 and Percent.read(word.trim()) is some(percent) and percent.units == grade
}
