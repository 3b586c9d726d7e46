// Each reef's colors. They all have six hex digits.
import ../rules/waters { Waters }

pub data Colors {
  sky: Text,
  shallows: Text,
  water: Text,
  depths: Text,
  rock: Text,
  bedrock: Text,
  crust: Text,
  weed: Text,
  corals: List<Text>,
  // How much daylight comes down, from 0 to 1.
  daylight: F64,
}

pub fn colors_of(waters: Waters) -> Colors {
  match waters {
    :lagoon => Colors {
      sky: "#ffe9c2",
      shallows: "#2cb5bd",
      water: "#127c9e",
      depths: "#0b4773",
      rock: "#23587a",
      bedrock: "#0a2440",
      crust: "#ecd9a4",
      weed: "#3fc79a",
      corals: ["#ff8fa3", "#ffc46b", "#b99cff", "#7ff0d8"],
      daylight: 1.0,
    }
    :kelp => Colors {
      sky: "#eef3c8",
      shallows: "#3aa88a",
      water: "#136b66",
      depths: "#093c48",
      rock: "#17474a",
      bedrock: "#061f28",
      crust: "#8fbf6a",
      weed: "#8fb83e",
      corals: ["#ffa45c", "#f3e07a", "#e57fb0", "#7fd6c2"],
      daylight: 0.9,
    }
    :arches => Colors {
      sky: "#ffc9b0",
      shallows: "#8f7fc4",
      water: "#464b9a",
      depths: "#1f2560",
      rock: "#53306a",
      bedrock: "#1a1238",
      crust: "#f59cb4",
      weed: "#5fc4c0",
      corals: ["#ff8fb8", "#ffd0a1", "#8fe3ff", "#d9a6ff"],
      daylight: 0.7,
    }
    :vents => Colors {
      sky: "#f5a56b",
      shallows: "#3c6a80",
      water: "#1d3a58",
      depths: "#2c1c36",
      rock: "#2a1d2c",
      bedrock: "#100a16",
      crust: "#d9673a",
      weed: "#a8553f",
      corals: ["#ff7a45", "#ffd166", "#f4ece0", "#e0486b"],
      daylight: 0.4,
    }
    :grotto => Colors {
      sky: "#1c2a52",
      shallows: "#123a66",
      water: "#0c2a52",
      depths: "#081a3a",
      rock: "#0d1430",
      bedrock: "#030612",
      crust: "#2f9fb8",
      weed: "#1f8f8a",
      corals: ["#5ff5e0", "#8f8bff", "#ff7ad9", "#b6ff8a"],
      daylight: 0.12,
    }
    :uncharted => Colors {
      sky: "#cfe3ff",
      shallows: "#2f8fd0",
      water: "#16509c",
      depths: "#0b2358",
      rock: "#1a2f5e",
      bedrock: "#070f2a",
      crust: "#9fc4e8",
      weed: "#35b5a0",
      corals: ["#ff9f7a", "#ffe38f", "#d59cff", "#7ae8ff"],
      daylight: 0.7,
    }
  }
}
