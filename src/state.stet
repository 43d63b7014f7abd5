// The stored data, and the rules that every change to it has to keep.
import server/saved_state { Tx }
import server/store
import ./access { Role }
import ./alphabet { Alphabet, southern_quechua }
import ./fields { Word }

pub data Region { name: Word }

pub data State {
  alphabet: Alphabet = southern_quechua(),
  regions: store.Table<Text, Region> = store.Table(),  // by code
}

pub State is store.Tables

pub const database = saved_state.Database<State>.new()

pub State is saved_state.Stored {
  keeps_members = true

  // This runs after every change, whichever route made it. If a rule is broken, nothing is saved.
  fn rules(before: State, after: State, edit tx: Tx) {
    // A new table won't compile until it's listed here.
    State { alphabet, regions } = after
    is_editor = Role.editor.is_held_by(tx.role)

    only_editors = (is_editor or alphabet == before.alphabet)
      and regions.all_changes(before.regions, (_, _, _) => is_editor)
    tx.guard_rule("only an editor changes the dictionary", only_editors)

    // Work that's still offline may name any region that there has ever been.
    regions_stay = regions.all_changes(before.regions, (_, _, region) => region is not none)
    kept_regions_stay = tx.keeps_rule("a region is never removed", regions_stay)
    proved require kept_regions_stay

    tx.guard_rule(
      "there are at most 200 regions",
      regions.size() <= 200,
      message: "There can be at most 200 regions.",
    )
  }
}
