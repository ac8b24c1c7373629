// A show as the director describes it, and the timeline that follows from that.

// The upper limit only keeps the timeline's arithmetic inside an Int.
pub type Seconds = Int where 0 <= it <= 1 << 60

pub data Puppet { name: Text, put_on: Seconds, take_off: Seconds }

pub data Scene {
  title: Text,
  cast: List<Size>,  // These are positions in the show's puppets, from left to right on stage.
  length: Seconds,
  break_after: Seconds = 0,
}

pub data Show {
  performers: List<Text>,
  puppets: List<Puppet>,
  scenes: List<Scene>,
  switch_time: Seconds? = none,  // Without this, changes of place are neither timed nor counted.
}

// The first scenes, as a show of their own.
pub fn Show.opening(self, count: Size) -> Show {
  claim result.is_opening_of(self) and result.scenes.size == count

  Show { ..self, scenes: copy @scenes[..count] }
}

pub spec fn Show.is_opening_of(self, whole: Show) -> Bool {
  self == Show { ..whole, scenes: @scenes } and @scenes.is_prefix_of(whole.scenes)
}

// The same show, if changing places took no time and weren't counted.
pub fn Show.without_switch_line(self) -> Show { Show { ..self, switch_time: none } }

// One character in one scene. Its times are in seconds from the start of the show.
pub data Appearance {
  scene: Size,
  place: Size,  // This is its position in the scene's cast.
  puppet: Size,
  put_on_from: Int,   // This is the last moment at which a hand can start to put the puppet on.
  taken_off_by: Int,  // This is the first moment at which the puppet can be off again.
}

// All that planning needs to know. In a show's own timeline the appearances go scene by scene, and
// from left to right. The glove search takes them in another order, its agenda.
pub data Timeline { performer_count: Size, appearances: List<Appearance> }

pub fn Show.timeline(self) -> Timeline {
  claim result.is_of(self)

  var appearances = List<Appearance>(), start = 0
  for number, scene in @scenes {
    invariant every each in appearances { each.scene < number }
    invariant appearances.size == appearances_before(@scenes, number)
    invariant every at, each in appearances { is_placed_right(self, at, each) }

    for place, puppet in scene.cast {
      invariant every each in appearances { each.scene <= number }
      invariant appearances.size == appearances_before(@scenes, number) + place
      invariant every at, each in appearances { is_placed_right(self, at, each) }

      appearances.push(Appearance {
        scene: number,
        place,
        puppet,
        put_on_from: start - @puppets[puppet].put_on,
        taken_off_by: start + scene.length + @puppets[puppet].take_off,
      })
    }

    start += scene.length + scene.break_after
  }

  Timeline { performer_count: @performers.size, appearances }
}

// Returns where the appearances in this scene and the later ones begin.
pub fn Timeline.first_appearance(self, scene: Int) -> Size {
  @appearances.find_where(each => each.scene >= scene) else @appearances.size
}

// Whether this is the show's timeline, with each scene's cast in turn and nothing else.
pub spec fn Timeline.is_of(self, show: Show) -> Bool {
  @performer_count == show.performers.size
    and @appearances.size == appearances_before(show.scenes, show.scenes.size)
    and are_in_order(@appearances)
    and every at, appearance in @appearances {
      is_placed_right(show, at, appearance) and is_timed_right(show, appearance)
    }
}

pub spec fn are_in_order(appearances: [Appearance]) -> Bool {
  every later, second in appearances {
    every earlier in 0..later { appearances[earlier].scene <= second.scene }
  }
}

pub spec fn appearances_before(scenes: [Scene], number: Int) -> Int {
  scenes[..number].sum(scene => scene.cast.size)
}

spec fn is_placed_right(show: Show, at: Int, appearance: Appearance) -> Bool {
  scene = show.scenes.get(appearance.scene) else return false
  at == appearances_before(show.scenes, appearance.scene) + appearance.place
    and scene.cast.get(appearance.place) == appearance.puppet
}

// A scene's appearances are a run of the timeline, in the order of its cast.
pub proof fn scene_is_a_run(show: Show, timeline: Timeline, number: Size, start: Int) {
  require timeline.is_of(show), number < show.scenes.size
  require start == appearances_before(show.scenes, number)
  claim 0 <= start and start + show.scenes[number].cast.size <= timeline.appearances.size
  claim every at, appearance in timeline.appearances {
    (appearance.scene == number) == (start <= at < start + show.scenes[number].cast.size)
  }

  claim every place, puppet in show.scenes[number].cast {
    timeline.appearances[start + place].puppet == puppet
  }
}

pub spec fn start_of(scenes: [Scene], number: Int) -> Int {
  scenes[..number].sum(scene => scene.length + scene.break_after)
}

spec fn is_timed_right(show: Show, appearance: Appearance) -> Bool {
  scene = show.scenes.get(appearance.scene) else return false
  puppet = show.puppets.get(appearance.puppet) else return false
  start = start_of(show.scenes, appearance.scene)
  appearance.put_on_from + puppet.put_on == start
    and appearance.taken_off_by == start + scene.length + puppet.take_off
}
