// The eight nights of the cruise. Each brings in one new idea.
import ./animal { Animal }
import ./chart { Chart, Plan }
import ./plunge { Throw }
import ./pod { Pod }
import ./sea { Layer, Sea }

pub const nights: List<Chart> = [
  Chart {
    title: "First supper",
    briefing: "A lanternfish is waiting at 290 m. The pod on deck will settle near that depth, "
      + "so throw it in upstream and let the current bring it by.",
    sea: Sea {
      layers: [
        Layer { top: 0, density: 1040, current: 10 },
        Layer { top: 260, density: 1100, current: 24 },
      ],
    },
    boat: 400,
    animals: [Animal { species: :lanternfish, x: 620, depth: 290 }],
    pods: 3,
    ballast: 7,
    advice: [Plan { pod: Pod { ballast: 2, air: 80 }, throw: Throw { splash: 400, force: 30 } }],
  },
  Chart {
    title: "Weigh it down",
    briefing: "The hatchetfish lives under denser water. Add ballast, then trim with air until "
      + "the gold line runs through its ring.",
    sea: Sea {
      layers: [
        Layer { top: 0, density: 1040, current: 14 },
        Layer { top: 200, density: 1100, current: -10 },
        Layer { top: 460, density: 1192, current: -26 },
      ],
    },
    boat: 640,
    animals: [Animal { species: :hatchetfish, x: 680, depth: 505 }],
    pods: 3,
    ballast: 9,
    advice: [Plan { pod: Pod { ballast: 3, air: 100 }, throw: Throw { splash: 800, force: 25 } }],
  },
  Chart {
    title: "The squeeze",
    briefing: "A pod that suits the barreleye will float if you drop it in gently. Throw it hard "
      + "enough to get under, but not so hard that it crosses the red line.",
    sea: Sea {
      layers: [
        Layer { top: 0, density: 1031, current: 12 },
        Layer { top: 330, density: 1058, current: 26 },
      ],
    },
    boat: 380,
    animals: [Animal { species: :barreleye, x: 720, depth: 385 }],
    pods: 4,
    ballast: 8,
    advice: [Plan { pod: Pod { ballast: 2, air: 140 }, throw: Throw { splash: 260, force: 55 } }],
  },
  Chart {
    title: "Crosscurrents",
    briefing: "Two guests live in layers that flow opposite ways. Each needs a pod of its own, "
      + "and there's little ballast to spare.",
    sea: Sea {
      layers: [
        Layer { top: 0, density: 1035, current: 8 },
        Layer { top: 170, density: 1105, current: -32 },
        Layer { top: 520, density: 1175, current: 32 },
      ],
    },
    boat: 600,
    animals: [
      Animal { species: :lanternfish, x: 240, depth: 215 },
      Animal { species: :anglerfish, x: 600, depth: 570 },
    ],
    pods: 3,
    ballast: 8,
    advice: [
      Plan { pod: Pod { ballast: 2, air: 60 }, throw: Throw { splash: 560, force: 30 } },
      Plan { pod: Pod { ballast: 3, air: 100 }, throw: Throw { splash: 440, force: 20 } },
    ],
  },
  Chart {
    title: "The thief",
    briefing: "A Humboldt squid takes any pod that lingers, and is never full. Plunge into the "
      + "fast water underneath, and come up on its far side.",
    sea: Sea {
      layers: [
        Layer { top: 0, density: 1035, current: 6 },
        Layer { top: 220, density: 1085, current: 22 },
        Layer { top: 340, density: 1112, current: 58 },
      ],
    },
    boat: 250,
    animals: [
      Animal { species: :hatchetfish, x: 820, depth: 265 },
      Animal { species: :humboldt_squid, x: 570, depth: 265 },
    ],
    pods: 4,
    ballast: 9,
    advice: [Plan { pod: Pod { ballast: 2, air: 65 }, throw: Throw { splash: 410, force: 90 } }],
  },
  Chart {
    title: "The turning point",
    briefing: "No pod can rest where the gulper eel lives. But a pod slows down as it turns to "
      + "come back up, and the eel is quick.",
    sea: Sea {
      layers: [
        Layer { top: 0, density: 1040, current: 16 },
        Layer { top: 200, density: 1122, current: -14 },
        Layer { top: 620, density: 1200, current: 20 },
      ],
    },
    boat: 720,
    animals: [Animal { species: :gulper_eel, x: 570, depth: 510 }],
    pods: 4,
    ballast: 8,
    advice: [Plan { pod: Pod { ballast: 2, air: 10 }, throw: Throw { splash: 600, force: 70 } }],
  },
  Chart {
    title: "A full table",
    briefing: "Three guests, one thief and four currents. The deeper the guest, the more a miss "
      + "costs you in ballast.",
    sea: Sea {
      layers: [
        Layer { top: 0, density: 1035, current: -14 },
        Layer { top: 150, density: 1095, current: 28 },
        Layer { top: 390, density: 1165, current: -30 },
        Layer { top: 650, density: 1245, current: 24 },
      ],
    },
    boat: 600,
    animals: [
      Animal { species: :lanternfish, x: 1000, depth: 195 },
      Animal { species: :barreleye, x: 250, depth: 435 },
      Animal { species: :vampire_squid, x: 620, depth: 700 },
      Animal { species: :humboldt_squid, x: 520, depth: 435 },
    ],
    pods: 5,
    ballast: 11,
    advice: [
      Plan { pod: Pod { ballast: 2, air: 60 }, throw: Throw { splash: 660, force: 45 } },
      Plan { pod: Pod { ballast: 3, air: 95 }, throw: Throw { splash: 420, force: 40 } },
      Plan { pod: Pod { ballast: 4, air: 140 }, throw: Throw { splash: 440, force: 20 } },
    ],
  },
  Chart {
    title: "Supper for the oarfish",
    briefing: "It hangs upright, far below the last place where a pod can rest. Only a pod on "
      + "the very edge of sinking will pass slowly enough.",
    sea: Sea {
      layers: [
        Layer { top: 0, density: 1035, current: 18 },
        Layer { top: 170, density: 1085, current: -24 },
        Layer { top: 380, density: 1135, current: 26 },
        Layer { top: 570, density: 1160, current: -12 },
      ],
    },
    boat: 520,
    animals: [
      Animal { species: :oarfish, x: 640, depth: 790 },
      Animal { species: :humboldt_squid, x: 760, depth: 615 },
    ],
    pods: 5,
    ballast: 15,
    advice: [Plan { pod: Pod { ballast: 3, air: 100 }, throw: Throw { splash: 680, force: 90 } }],
  },
]

// The build works this out, by playing every plan.
const advice_works: Bool = nights.all(chart => chart.advice_works())
claim advice_works
