// The player's career, which the browser keeps and every tab shares.
import json
import storage
import widgets/toasts
import ./history
import ./rules/band { Release, Singer }
import ./rules/career { Career }
import ./rules/ledger { Entry, Ledger, key_for, key_prefix }
import ./rules/locks { Locks }
import ./rules/picture { Percent }
import ./rules/songs { Song }

// Older pages keep the whole career under one key. This one only reads that, and adds its ledger.
const older_key = "five-singers.career"

live older_save =
  storage.slot(older_key, Career(), on.outside_change: history.forget_if_overtaken())

live other_tabs = storage.watch(key_prefix, on.outside_change: hear_other_tab())

const set_aside_suffix = ".unread"

data Stored { ledger: Ledger, spoiled_keys: List<Text> }

var stored = read_all()

// These wait for the next try, if the browser is full or won't keep anything.
var unsaved = Ledger()

pub live career = @unsaved.onto(@stored.ledger.onto(@older_save.value))

type Found = nothing | spoiled | entry(Entry)

fn fetch(key: Str) -> Found {
  text = Storage.get(:local, key) else return :nothing
  :entry(Entry.parse(key, text) else return :spoiled)
}

fn read_all() -> Stored {
  var all = Stored { ledger: Ledger(), spoiled_keys: [] }
  for key in Storage.keys(:local) {
    if not key.starts_with(key_prefix) or key.ends_with(set_aside_suffix) { continue }
    match fetch(key) {
      :entry(entry) => all.ledger.add(entry)
      :spoiled => all.spoiled_keys.push(key)
      :nothing => {}
    }
  }

  all
}

fn hear_other_tab() {
  @stored = read_all()
  history.forget_if_overtaken()
}

// Takes in the newest entry under a key, which this tab may not have heard of yet.
fn catch_up(key: Str) {
  if fetch(key) is :entry(entry) { @stored.ledger.add(entry) }
}

// A locked singer keeps his newest saved swing.
pub fn set_release(song: Song, release: Release, locks: Locks) {
  claim before save(entry) {
    entry.song == song and entry.deed is :swings(swings) and every singer: Singer {
      swings[Int(singer)]
        == if locks.has(singer) { @career.release(song)[Int(singer)] } else { release[Int(singer)] }
    }
  }

  catch_up(key_for(song, :swings))
  save(Entry { song, deed: :swings(locks.allowed(@career.release(song), release)) })
}

pub fn record(song: Song, score: Percent, release: Release, is_solo: Bool) {
  claim before save(entry) {
    entry == Entry { song, deed: :show(score, release, is_solo) }
  }

  save(Entry { song, deed: :show(score, release, is_solo) })
}

pub fn mark_helped(song: Song) { save(Entry { song, deed: :help }) }

fn save(entry: Entry) {
  @unsaved.add(entry)
  write_unsaved()
  set_aside_spoiled(:at_a_save)
}

fn write_unsaved() {
  for key, entry in replace(edit @unsaved, Ledger()).entries {
    catch_up(key)
    if not entry.replaces(@stored.ledger.entries.get(key)) { continue }
    if Storage.set(:local, key, json.encode(entry.deed)) {
      @stored.ledger.add(entry)
    } else {
      @unsaved.add(entry)
    }
  }
}

task warn_of_unsaved_changes {
  run while not @unsaved.entries.is_empty()

  warning = "Your changes couldn't be saved on this device."
  while await toasts.show_with_button(warning, "Try again", kind: :error, duration: 0s) {
    write_unsaved()
  }
}

task warn_of_spoiled_older_save {
  run while @older_save.is_unreadable

  warn("Your saved swings and scores couldn't be read, so you're starting afresh.")
}

task warn_of_spoiled_entries {
  run while not @stored.spoiled_keys.is_empty()

  warn("Some of your saved swings or scores couldn't be read.")
  set_aside_spoiled(:when_found)
}

fn warn(message: Str) { toasts.show(message, kind: :warning, duration: 0s) }

type Occasion = when_found | at_a_save

// Moves each text that can't be read to a key where it's kept, and won't be warned of again.
fn set_aside_spoiled(occasion: Occasion) {
  keys: List<Text> = match occasion {
    // An entry can't wait, since the next save could write over it.
    :when_found => @stored.spoiled_keys
    // The older save can, since this page never writes one. So a mere visit leaves it for the page
    // that did, and it's warned of each time, until the player has really started afresh.
    :at_a_save => if @older_save.is_unreadable { [older_key] } else { [] }
  }

  for key in keys {
    text = Storage.get(:local, key) else continue
    if Storage.set(:local, key + set_aside_suffix, text) { _ = Storage.set(:local, key, none) }
  }
}
