test "the timeline counts every scene and break, even a scene with nobody in it" {
  show = Show {
    performers: ["Ann"],
    puppets: [
      Puppet { name: "Punch", put_on: 5, take_off: 3 },
      Puppet { name: "Judy", put_on: 7, take_off: 2 },
    ],
    scenes: [
      Scene { title: "One", cast: [1, 0], length: 60, break_after: 10 },
      Scene { title: "Music", cast: [], length: 20, break_after: 1 },
      Scene { title: "Two", cast: [0], length: 30 },
    ],
  }

  expect show.timeline().appearances == [
    Appearance { scene: 0, place: 0, puppet: 1, put_on_from: -7, taken_off_by: 62 },
    Appearance { scene: 0, place: 1, puppet: 0, put_on_from: -5, taken_off_by: 63 },
    Appearance { scene: 2, place: 0, puppet: 0, put_on_from: 86, taken_off_by: 124 },
  ]
}
