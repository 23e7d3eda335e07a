// Saves a draft as it's edited, and notices when another tab or device has changed it.
import calls { Seen }
import ../../share/parts { Setup }
import ../../src/drafts { Design, Note, Title, Version }

// What a tab shows of a draft. Unlike a Design's, its title and note may not be valid.
pub data ShownDraft { title: Text, note: Text, setup: Setup }

// Each save draws one of this many stamps. That's enough that two won't draw the same, and few
// enough that each is exact as a JavaScript number.
const stamp_count = 1 << 52

// `on_server` gives the server's version as this tab last heard it, or none once the draft has
// gone. It and the other two are functions because a save that's waiting would otherwise keep the
// values that it began with. `on.load` has to put a design on the screen.
pub helper draft_saver(
  id: Text,
  first: Version,
  on_server: fn() -> Version?,
  on_screen: fn() -> ShownDraft,
  is_paused: fn() -> Bool,
  on.load: Design,
) {
  var own = OwnVersions { confirmed: first }
  var failure: Text? = none

  // Once the draft has gone, there's nothing on the server for this tab to differ from.
  live servers_version = on_server() else @own.confirmed

  live is_changed_elsewhere =
    @own.sending != @servers_version and not may_replace(@own.ended(), @servers_version)

  // What's to be saved. Text that isn't valid stays in its field, and everything else still goes.
  pub live design = Design {
    title: Title.of(on_screen().title) else @own.confirmed.design.title,
    note: Note.of(on_screen().note) else @own.confirmed.design.note,
    setup: on_screen().setup,
  }

  live needs_saving = @own.all().map(it => it.design) != [@design]
  pub live is_text_valid = @design.title == on_screen().title and @design.note == on_screen().note
  pub live has_unsaved_work = @needs_saving or not @is_text_valid
  pub live is_gone = on_server() is none
  pub live is_saved = not @has_unsaved_work and not @is_changed_elsewhere and not @is_gone

  // Another tab's change is told first, since "Save this version" would overwrite it.
  pub live problem = if @is_changed_elsewhere {
    "This draft has been changed in another tab or on another device."
  } else {
    @failure
  }

  pub action save() {
    queue if running

    if is_paused() or @is_gone { return }

    // The same design keeps its stamp, or other tabs would take it for a change.
    is_same = @design == @own.confirmed.design
    stamp = if is_same { @own.confirmed.stamp } else { Random.below(stamp_count) }
    version = Version { design: @design, stamp }
    if @needs_saving {
      @own.sending = version
      await write_over(@own.ended(), :save(version)) catch error {
        if error.kind is :uncertain { @own.unconfirmed.push(version) }
        (@own.sending, @failure) = (none, error.message)
        return
      }
    }

    (@own, @failure) = (OwnVersions { confirmed: version }, none)
  }

  // The setter's two answers to a problem.
  pub fn overwrite_saved_version() {
    (@own.confirmed, @failure) = (@servers_version, none)
    save()
  }

  pub fn load_saved_version() {
    (@own.confirmed, @failure) = (@servers_version, none)
    on.load(@own.confirmed.design)
    save()  // An earlier save may still be on its way.
  }

  // This is refused if the draft has been changed elsewhere.
  pub fn delete() { await write_over(@own.all(), :delete) }

  // Replaces whichever of these versions the server has, and is refused if it has another. That's
  // usually the last of them, and a refusal brings `servers_version` up to date.
  fn write_over(versions: List<Version>, write: Write) {
    await send(id, versions[versions.size - 1], write) catch error {
      if error.code != "changed_elsewhere" or not may_replace(versions, @servers_version) {
        fail error
      }

      await send(id, @servers_version, write)
    }
  }
}

// The versions that the server may have because of this tab. Any other came from elsewhere.
data OwnVersions {
  confirmed: Version,               // what it last loaded, saved or was told to overwrite
  unconfirmed: List<Version> = [],  // its later saves that may have worked, oldest first
  sending: Version? = none,         // the save that's on its way
}

// All but the one that's on its way.
fn OwnVersions.ended(self) -> List<Version> { [@confirmed] + @unconfirmed }

fn OwnVersions.all(self) -> List<Version> {
  if @sending is some(latest) { @ended() + [latest] } else { @ended() }
}

// Whether a tab that has these versions would undo nobody's work by replacing the server's. If
// it's sure of what it last saved, it doesn't mind changes elsewhere that came back to that design.
fn may_replace(versions: [Version], servers: Version) -> Bool {
  versions.has(servers) or versions.map(it => it.design) == [servers.design]
}

type Write = save(Version) | delete

fn send(id: Str, expected: Version, write: Write) {
  // allow(unchecked-edit): this is one of the tab's own versions, which no refresh changes.
  seen = Seen.of(expected)
  match write {
    :save(version) => await Server.drafts.save(id, seen, version)
    :delete => await Server.drafts.delete(id, seen)
  }
}
