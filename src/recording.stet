// All that has been said so far, as numbered frames, and where its pauses are.
import shared_state { Table, Visitor }
import ./sound { Samples }

// A trimmed pause keeps its first 200 ms and its last 100 ms. That saves the soft ends of words,
// which may not be judged as speech, and keeps sentences apart.
const kept_at_start = 10
const kept_at_end = 5

// Near the memory limit, the table of entries grows by about an eighth at a time. The largest step
// that was measured took 18 bytes for each entry.
const growth_per_entry = 20

pub data Voice { speaker: Text, samples: Frozen<Samples>, holds_speech: Bool }

pub data Frame {
  voice: Voice?,    // none if nobody was sending
  is_marked: Bool,  // whether the leader had marked this moment for prayer
}

// The gathering's claims rest on these two as much as its code does, so each has its own.
pub fn Frame.holds_speech(self) -> Bool {
  claim result == (@voice?.holds_speech else false)

  @voice is some(voice) and voice.holds_speech
}

pub fn Frame.is_from(self, name: Str) -> Bool {
  claim result == (@voice?.speaker == name)

  @voice is some(voice) and voice.speaker == name
}

fn Frame.has_same_speaker(self, other: Frame) -> Bool { @voice?.speaker == other.voice?.speaker }

pub fn Frame.is_pause(self) -> Bool {
  claim result == not (@is_marked or (@voice is some(voice) and voice.holds_speech))

  not @holds_speech() and not @is_marked
}

// The frames `start..end`, which all have the same speaker, or all have none.
pub data Stretch { start: Size, end: Size }

// The two counts are narrow because `growth_per_entry` was measured with an entry of this size.
type Entry {
  frame: Frame,
  stretch_start: Size,  // where the stretch that this frame belongs to began
  pause_length: Size,   // how many frames in a row have been a pause, up to and including this one
  trimmed_count: u32,   // how many frames were known to be trimmed once this one was added
  marked_count: u32,    // how many frames are marked, up to and including this one
}

pub type Recording {
  entries: Table<Int, Entry> = Table(),
  voice_ends: Table<Text, Size> = Table(),  // the number after each speaker's last frame
  speech_end: Size = 0,                     // the number after the last frame that holds speech
}
  claim every number: Int { @entries.has(number) == (0 <= number < @entries.size()) }
  claim every number in 0..@entries.size() {
    every earlier in 0..=number {
      if number - earlier < @entries.at(number).pause_length {
        @entries.at(earlier).frame.is_pause()
      }
    }
  }
  claim every number in 0..@entries.size() {
    before = number - @entries.at(number).pause_length
    before == -1 or (before >= 0 and not @entries.at(before).frame.is_pause())
  }
  claim every number in @speech_end..@entries.size() {
    not @entries.at(number).frame.holds_speech()
  }
  claim @speech_end <= @entries.size()
  claim every number in 0..@entries.size() {
    @entries.at(number).stretch_start <= number
      and every earlier in @entries.at(number).stretch_start..number {
        @entries.at(earlier).frame.has_same_speaker(@entries.at(number).frame)
      }
  }
  claim every name: Text { (@voice_ends.get(name) else 0) <= @entries.size() }
  claim every name: Text {
    every number in (@voice_ends.get(name) else 0)..@entries.size() {
      not @entries.at(number).frame.is_from(name)
    }
  }

pub fn Recording.new() -> Recording { Recording {} }

pub fn Recording.visit_tables(edit self, edit visitor: Visitor) {
  @entries.visit(edit visitor)
  @voice_ends.visit(edit visitor)
}

pub fn Recording.size(self) -> Size { @entries.size() }

pub fn Recording.frame(self, number: Int) -> read Frame { @entries.at(number).frame }

// How many bytes one more frame may take, if its table has to grow.
pub fn Recording.next_growth(self) -> Int { growth_per_entry * @size() }

pub spec fn Recording.continues(self, earlier: Recording) -> Bool {
  @size() >= earlier.size()
    and every number in 0..earlier.size() { @frame(number) == earlier.frame(number) }
}

// How many frames, from frame `start` on, aren't this member's own voice.
pub spec fn Recording.count_of_others(self, start: Int, name: Str) -> Int {
  range_list(start, @size()).count(number => not @frame(number).is_from(name))
}

pub fn Recording.append(edit self, take frame: Frame) {
  claim @continues(old self)
  claim @size() == old @size() + 1 and @frame(old @size()) == old frame

  pause_before: Size = @entries.get(@size() - 1)?.pause_length else 0
  pause_length: Size = if frame.is_pause() { pause_before + 1 } else { 0 }
  trimmed_before: u32 = @entries.get(@size() - 1)?.trimmed_count else 0
  trimmed_count = trimmed_before + u32(pause_length > kept_at_start + kept_at_end)
  marked_count = @marked_before(@size()) + u32(frame.is_marked)
  number = @size()
  stretch_start = match @entries.get(number - 1) {
    some(previous) if previous.frame.has_same_speaker(frame) => previous.stretch_start
    else => number
  }

  if frame.holds_speech() { @speech_end = number + 1 }
  if frame.voice is some(voice) { @voice_ends.put(voice.speaker, number + 1) }
  @entries.put(number, Entry { frame, stretch_start, pause_length, trimmed_count, marked_count })
}

// The stretches of a member's own voice from frame `start` on, newest first. There are few to look
// through from a member's place on, since they can only speak near the present.
pub fn Recording.own_stretches(self, start: Size, name: Str) -> List<Stretch> {
  claim @count_of_others(start, name) + result.sum(own => own.end - own.start)
    == max(@size() - start, 0)

  var stretches = List<Stretch>(), end: Size = @voice_ends.get(name) else 0
  while end > start {
    last = @entries.at(end - 1)
    stretch = Stretch { start: max(start, last.stretch_start), end }
    if last.frame.is_from(name) { stretches.push(stretch) }
    end = stretch.start
  }

  stretches
}

// The number after the last frame of the stretch that this one belongs to.
pub fn Recording.end_of_stretch(self, number: Size) -> Size {
  require number < @size()

  claim number < result <= @size()
  claim every later in number..result { @frame(later).has_same_speaker(@frame(number)) }

  next = number + 1
  next + (@size() - next).partition_point(ahead => @entries.at(next + ahead).stretch_start < next)
}

// Whether anyone but this member has said a word, from frame `start` on.
pub fn Recording.has_words_of_others(self, start: Size, name: Str) -> Bool {
  claim result == any number in start..@size() {
    @frame(number).holds_speech() and not @frame(number).is_from(name)
  }

  var end = @speech_end
  while end > start {
    last = @entries.at(end - 1)
    if last.frame.is_from(name) {
      end = last.stretch_start
    } else if last.frame.holds_speech() {
      return true
    } else {
      end -= 1
    }
  }

  false
}

// What becomes of a frame for someone who's catching up. The newest frames of a long pause are
// undecided, since they'll be kept if a word follows at once.
pub type Fate = kept | trimmed | undecided

// Whether a frame is in a pause, with at least 200 ms of it before and 100 ms after.
pub spec fn Recording.is_deep_in_pause(self, number: Int) -> Bool {
  10 <= number < @size() - 5 and every near in number - 10..number + 6 { @frame(near).is_pause() }
}

pub fn Recording.fate(self, number: Size) -> Fate {
  require number < @size()

  claim result is :kept or @frame(number).is_pause()
  claim (result is :trimmed) == @is_deep_in_pause(number)
  claim if result is :undecided { number >= @size() - 5 }

  // An undecided frame never holds up a word or a prayer.
  claim if result is :undecided {
    every later in number..@size() { @frame(later).is_pause() }
  }

  frames_ahead = min(kept_at_end, @size() - 1 - number)
  if @entries.at(number + frames_ahead).pause_length <= kept_at_start + frames_ahead {
    return :kept
  }

  if frames_ahead == kept_at_end { :trimmed } else { :undecided }
}

// The number after the last frame that's trimmed from the same pause as this one.
pub fn Recording.end_of_trim(self, number: Size) -> Size {
  proved require @is_deep_in_pause(number)

  claim number < result <= @size()
  claim every later in number..result { @is_deep_in_pause(later) }

  // The pause is known to last until `known`. Each further frame of it trims one more.
  known = number + 1 + kept_at_end
  more = (@size() - known).partition_point(ahead => @entries.at(known + ahead).pause_length > ahead)
  number + 1 + more
}

// How many frames are trimmed, from frame `start` on.
pub fn Recording.trimmed_from(self, start: Size) -> Int {
  // This is the entry that decided the fate of the frame before `start`.
  deciding = @entries.get(start - 1 + kept_at_end) else return 0
  @entries.at(@size() - 1).trimmed_count - deciding.trimmed_count
}

// How many frames are marked, from frame `start` on.
pub fn Recording.marked_from(self, start: Size) -> Int {
  @marked_before(@size()) - @marked_before(start)
}

fn Recording.marked_before(self, end: Size) -> u32 { @entries.get(end - 1)?.marked_count else 0 }
