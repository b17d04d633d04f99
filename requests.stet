// What `complete` is asked, by number, and what makes an answer to it right.

import ./combinations { Pattern, fits, matches, matches_none }
import ./network { Network, Setting }

// `fixed` has a value or none for each option.
pub data Request { network: read Network, patterns: [Pattern], fixed: [Size?] }

pub spec fn Request.is_valid(self) -> Bool {
  @fixed.size == @network.nodes.size
    and (every option, choice in @fixed {
      if choice is some(value) { value < @network.nodes[option].value_count }
    })
    and every pattern in @patterns { fits(@network, pattern) }
}

// Whether the setting is whole, and has the fixed values.
pub spec fn Request.is_candidate(self, setting: [Int]) -> Bool {
  @network.has_setting(setting) and setting.size == @fixed.size and every option, choice in @fixed {
    if choice is some(value) { setting[option] == value }
  }
}

pub spec fn Request.is_solution(self, setting: [Int]) -> Bool {
  @is_candidate(setting) and matches_none(setting, @patterns)
}

// Whether the fixed values alone match the pattern.
pub spec fn Request.is_fixed_match(self, pattern: Pattern) -> Bool {
  every option, values in pattern {
    option < @fixed.size and @fixed[option] is some(value) and values.has(value)
  }
}

pub spec fn Request.can_match(self, pattern: Pattern) -> Bool {
  every option, values in pattern {
    if option < @fixed.size and @fixed[option] is some(value) { values.has(value) }
  }
}

// Whether the positions rise, each pattern there can match, and every candidate matches one.
pub spec fn Request.is_ruled_out_by(self, positions: [Int]) -> Bool {
  (every at in 1..positions.size { positions[at - 1] < positions[at] })
    and (every position in positions {
      0 <= position < @patterns.size and @can_match(@patterns[position])
    })
    and every setting: Setting {
      if @is_candidate(setting.values) {
        any position in positions { matches(setting.values, @patterns[position]) }
      }
    }
}

// If the fixed values alone match some patterns, whether just the first of them is named.
pub spec fn Request.names_first_match(self, positions: [Int]) -> Bool {
  every position, pattern in @patterns {
    if @is_fixed_match(pattern) {
      positions.size == 1
        and 0 <= positions[0] <= position
        and @is_fixed_match(@patterns[positions[0]])
    }
  }
}

// Whether the pattern is only about options that aren't fixed.
pub spec fn Request.is_open(self, pattern: Pattern) -> Bool {
  fits(@network, pattern)
    and every option, _ in pattern { option < @fixed.size and @fixed[option] is none }
}
