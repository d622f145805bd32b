// The player's career, which the browser keeps and every tab shares.
import json
import storage
import widgets/toasts
import ./history
import ./rules/band { Release, Singer }
import ./rules/career { Career }
import ./rules/ledger { Entry, Ledger, key_prefix }
import ./rules/locks { Locks }
import ./rules/picture { Percent }
import ./rules/songs { Song }

// Older pages keep the whole career under one key. This one only reads that, and adds its ledger.
const older_key = "five-singers.career"

live older_save =
  storage.slot(older_key, Career(), on.outside_change: history.forget_if_overtaken())

live other_tabs = storage.watch(key_prefix, on.outside_change: hear_other_tab())

data Stored { ledger: Ledger, unreadable_keys: List<Text> }

var stored = read_all()

// These wait for the next try, if the browser is full or won't keep anything.
var unsaved = Ledger()

pub live career = @unsaved.onto(@stored.ledger.onto(@older_save.value))

fn read_all() -> Stored {
  var found = Stored { ledger: Ledger(), unreadable_keys: [] }
  for key in Storage.keys(:local) {
    if not key.starts_with(key_prefix) or key.ends_with(".unread") { continue }
    text = Storage.get(:local, key) else continue
    if Entry.parse(key, text) is some(entry) {
      found.ledger.add(entry)
    } else {
      found.unreadable_keys.push(key)
    }
  }

  found
}

fn hear_other_tab() {
  @stored = read_all()
  history.forget_if_overtaken()
}

// Takes in the newest entry under a key, which this tab may not have heard of yet.
fn catch_up(key: Str) {
  text = Storage.get(:local, key) else return
  if Entry.parse(key, text) is some(entry) { @stored.ledger.add(entry) }
}

// A locked singer keeps his newest saved swing.
pub fn set_release(song: Song, release: Release, locks: Locks) {
  claim before save(entry) {
    entry.song == song and entry.deed is :swings(swings) and every singer: Singer {
      swings[Int(singer)]
        == if locks.has(singer) { @career.release(song)[Int(singer)] } else { release[Int(singer)] }
    }
  }

  catch_up(Entry { song, deed: :swings(release) }.key())
  save(Entry { song, deed: :swings(locks.allowed(@career.release(song), release)) })
}

pub fn record(song: Song, score: Percent, release: Release, is_solo: Bool) {
  save(Entry { song, deed: :show(score, release, is_solo) })
}

pub fn mark_helped(song: Song) { save(Entry { song, deed: :help }) }

fn save(entry: Entry) {
  @unsaved.add(entry)
  write_unsaved()
  if @older_save.is_unreadable { set_aside(older_key) }
}

// Keeps a text that can't be read, where it won't be warned of again.
fn set_aside(key: Str) {
  text = Storage.get(:local, key) else return
  if Storage.set(:local, "{key}.unread", text) { _ = Storage.set(:local, key, none) }
}

fn write_unsaved() {
  for key, entry in replace(edit @unsaved, Ledger()).entries {
    catch_up(key)
    if not entry.replaces(@stored.ledger.entries.get(key)) { continue }
    if Storage.set(:local, key, json.encode(entry.deed)) {
      @stored.ledger.add(entry)
    } else {
      @unsaved.add(entry)
    }
  }
}

task warn_of_failure {
  run while not @unsaved.entries.is_empty()

  warning = "Your changes couldn't be saved on this device."
  while await toasts.show_with_button(warning, "Try again", kind: :error, duration: 0s) {
    write_unsaved()
  }
}

task warn_of_loss {
  run while @older_save.is_unreadable

  toasts.show(
    "Your saved swings and scores couldn't be read, so you're starting afresh.",
    kind: :warning,
    duration: 0s,
  )
}

task warn_of_unreadable_entries {
  run while not @stored.unreadable_keys.is_empty()

  toasts.show("Some of your saved swings or scores couldn't be read.", kind: :warning, duration: 0s)
  for key in @stored.unreadable_keys { set_aside(key) }
}
