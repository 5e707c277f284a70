// The day's visitors to the repair café, from the easiest job to the hardest.

// What makes a job's rhythm worth hearing.
pub type Theme =
  | even_beat  // a chipped gear with one mesh
  | limp       // a chipped gear with exactly two meshes, at a corner, so its gaps are uneven
  | one_way    // a bent tooth, where only the direction rules out some other hidden gear
  | meeting    // a worn pair that doesn't meet on every turn of either gear
  | anything

pub data Job {
  owner: Str,
  story: Str,
  thanks: Str,
  tip: Str,  // from Edda, who runs the café
  theme: Theme,
  gear_count: Size,
  shared_shafts: Size,    // how many shafts carry two gears
  is_deep: Bool = false,  // the fault lies behind one of those, on a gear that turns slowly
  window_count: Size,     // counting the one over the crank's gear
  covers_allowed: Size,
}

const regulars = [
  Job {
    owner: "Mrs Okafor",
    story: "It was my father's. He drums a few bars, and then he trips.",
    thanks: "Oh! That's just how he sounded in our kitchen.",
    tip: "A passes a tooth each step, and so does each gear in mesh with it.",
    theme: :even_beat,
    gear_count: 5,
    shared_shafts: 0,
    window_count: 2,
    covers_allowed: 2,
  },
  Job {
    owner: "Young Tomas",
    story: "I only dropped him a little bit. Down the stairs.",
    thanks: "Brilliant! I'll carry him with both hands.",
    tip: "Two gears on one shaft (══) take the same steps for a turn.",
    theme: :even_beat,
    gear_count: 6,
    shared_shafts: 1,
    is_deep: true,
    window_count: 2,
    covers_allowed: 2,
  },
  Job {
    owner: "Captain Lindqvist",
    story: "Short, long, short, long. He limps like my old bosun.",
    thanks: "Smartly done. I wish you'd had a look at the bosun.",
    tip: "A chip clicks in every mesh of its gear. Add up short and long.",
    theme: :limp,
    gear_count: 7,
    shared_shafts: 1,
    window_count: 2,
    covers_allowed: 2,
  },
  Job {
    owner: "Dr Banerjee",
    story: "He trips for one twin but not the other. One is left-handed.",
    thanks: "Both ways! Now they'll need something else to argue about.",
    tip: "A bent tooth catches only going clockwise, and each mesh reverses.",
    theme: :one_way,
    gear_count: 8,
    shared_shafts: 1,
    window_count: 2,
    covers_allowed: 1,
  },
  Job {
    owner: "Sister Agathe",
    story: "He goes so long that I think he's cured. And then, click.",
    thanks: "I shan't call it a miracle. But I shall think it.",
    tip: "Two worn teeth meet again when both gears have made whole turns.",
    theme: :meeting,
    gear_count: 8,
    shared_shafts: 1,
    window_count: 2,
    covers_allowed: 3,
  },
  Job {
    owner: "Mr Pell",
    story: "Three shops have had a go. They all said to buy a new one.",
    thanks: "Buy a new one, indeed.",
    tip: "It could be anything. Listen both ways before you open him up.",
    theme: :anything,
    gear_count: 10,
    shared_shafts: 2,
    is_deep: true,
    window_count: 3,
    covers_allowed: 2,
  },
  Job {
    owner: "Edda herself",
    story: "This one is mine. I've listened to him for forty years.",
    thanks: "Two teeth. Forty years. Take the keys, the café is yours.",
    tip: "I never found it, so don't look at me.",
    theme: :meeting,
    gear_count: 11,
    shared_shafts: 2,
    is_deep: true,
    window_count: 2,
    covers_allowed: 2,
  },
]

const walk_in = Job {
  owner: "A passer-by",
  story: "I hear that you're the one who mended Edda's drummer?",
  thanks: "So it's true what they say about this place.",
  tip: "Chipped, bent or worn. You know them all by now.",
  theme: :anything,
  gear_count: 11,
  shared_shafts: 3,
  is_deep: true,
  window_count: 2,
  covers_allowed: 2,
}

pub const regular_count = regulars.size

// Jobs are numbered from 1, and walk-ins follow the regulars for as long as the player likes.
pub type JobNumber = Int where it >= 1

pub fn job(number: JobNumber) -> Job {
  if number <= regular_count { regulars[number - 1] } else { walk_in }
}
