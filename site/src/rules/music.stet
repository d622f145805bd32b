// The notes of a show. The backing keeps the beat, and each singer sings whenever he passes under
// his hook, so the drifting can be heard as well as seen.
import ./band { Release, Singer }
import ./routine { Routine, beats_per_bar }
import ./swing { Swing }

pub type Voice = stick | kick | clap | hat | bass | pad | singer | big_chord | shutter

// The time is in milliseconds from the drop, and the pitch is a MIDI note, where 60 is middle C.
pub data Note { ms: Int, voice: Voice, pitch: Int = 60 }

// C, G, A minor and F, which every boy band knows.
const chords = [[48, 55, 64], [43, 55, 62], [45, 57, 64], [41, 57, 65]]

// These are a pentatonic scale, which suits all four chords.
table pitch_of(singer: Singer) -> Int {
  :ash   => 72
  :benji => 74
  :cruz  => 76
  :dex   => 79
  :eli   => 81
}

pub fn notes_for(routine: Routine, release: Release) -> List<Note> {
  var notes = List.filled_by(4, count => Note {
    ms: (count - 4) * routine.tempo / 2,
    voice: :stick,
    pitch: 88,
  })

  for beat in 0..routine.beat_count() { notes.append(backing(beat, routine.tempo)) }
  for singer in Singer.all {
    notes.append(vocal(singer, release[Int(singer)], routine.length_ms()))
  }

  for pose in routine.poses { notes.append(big_chord(pose.beat, routine.tempo)) }
  notes
}

fn chord_on(beat: Int) -> [Int; 3] { chords[beat / beats_per_bar % chords.size] }

fn backing(beat: Int, tempo: Int) -> List<Note> {
  (ms, offbeat) = (beat * tempo, beat * tempo + tempo / 2)
  chord = chord_on(beat)
  var notes: List<Note> = [
    Note { ms, voice: :kick, pitch: 48 },
    Note { ms: offbeat, voice: :hat },
    Note { ms: offbeat, voice: :bass, pitch: chord[0] },
  ]
  if beat % 2 == 1 { notes.push(Note { ms, voice: :clap }) }
  if beat % 2 == 0 {
    notes.append(chord.map(pitch => Note { ms, voice: :pad, pitch }))
  }

  notes
}

fn big_chord(beat: Int, tempo: Int) -> List<Note> {
  ms = beat * tempo
  var notes = chord_on(beat).map(pitch => Note { ms, voice: :big_chord, pitch: pitch + 12 })
  notes.push(Note { ms, voice: :shutter })
  notes
}

fn vocal(singer: Singer, swing: Swing, length_ms: Int) -> List<Note> {
  var notes = List<Note>()
  if swing.pull == 0 { return notes }
  half_period_ms = swing.period() * 500.0
  loop {
    ms = ((F64(notes.size) + 0.5) * half_period_ms).round().to_int_clamped()
    if ms >= length_ms { return notes }
    notes.push(Note { ms, voice: :singer, pitch: pitch_of(singer) })
  }
}
