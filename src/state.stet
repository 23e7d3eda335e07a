// What the server saves, and the rules that it follows. Rows are held in memory, and each change is
// synced to a log on disk before the reply is sent.
import server/members
import server/private_rows { Private }
import server/saved_state
import server/store
import ../share/bench { Bench }
import ../share/parts { Part, Setup }
import ./names { key_of }
import ./roles { Role }
import ./rules

// A form shows the message that follows each `where`.
pub type UserName = Text
  where not it.is_blank() and it.char_count() <= 100, "Enter a name of up to 100 characters."

pub type Title = Text
  where not it.is_blank() and it.char_count() <= 60, "Enter a title of up to 60 characters."

pub type Note = Text where it.char_count() <= 300, "Keep the note to 300 characters."

// This isn't unique, since admins and some early accounts share a name.
pub data NameIndexes { key: store.Index<Text> }

pub NameIndexes is store.Indexes<Text, UserName> {
  fn add_keys(edit self, _id: Text, name: UserName) { @key.add(key_of(name)) }
}

// A bench that's being built, with its setter's own layout. The note is for its players. The
// stamp is a number that the tab which last saved it drew for that save.
pub data Draft { title: Title, note: Note, setup: Setup, stamp: Int = 0 }

pub data Puzzle {
  setter_id: Text,
  title: Title,
  note: Note,
  bench: Bench,
  closes_at: Moment,
  is_closed: Bool = false,
  is_taken_down: Bool = false,
}

pub data PuzzleIndexes {
  open: store.Index<Moment>,
  closed: store.Index<Moment>,
  due: store.Due,
  setter: store.Index<(Text, Moment)>,
}

pub PuzzleIndexes is store.Indexes<Text, Puzzle> {
  fn add_keys(edit self, _id: Text, puzzle: Puzzle) {
    @setter.add((puzzle.setter_id, puzzle.closes_at))
    if puzzle.is_taken_down { return }  // It still counts as its setter's, but is in no list.
    if puzzle.is_closed {
      @closed.add(puzzle.closes_at)
    } else {
      @open.add(puzzle.closes_at)
      @due.add(puzzle.closes_at)
    }
  }
}

pub data Layout { parts: List<Part> }

// How one player is doing at one puzzle. If it's solved, their last shot solved it.
pub data Attempt { shots: Int = 0, is_solved: Bool = false }

pub data AttemptIndexes { solved: store.Index<Text> }

pub AttemptIndexes is store.Indexes<(Text, Text), Attempt> {
  fn add_keys(edit self, key: (Text, Text), attempt: Attempt) {
    if attempt.is_solved { @solved.add(key.0) }
  }
}

pub type BestCount = Int where 1 <= it <= 30, "Count from 1 to 30 rounds."

// `best` is how many of each player's best rounds count.
pub data Season { title: Title, best: BestCount, finished_at: Moment? = none }

pub fn Season.is_running(self) -> Bool { @finished_at is none }

pub data SeasonIndexes { is_running: store.Index<Bool> }

pub SeasonIndexes is store.Indexes<Text, Season> {
  fn add_keys(edit self, _id: Text, season: Season) { @is_running.add(season.is_running()) }
}

// A puzzle's place in a season. The first is number 1.
pub data Round { season_id: Text, number: Int }

pub data RoundIndexes { season: store.Index<Text> }

pub RoundIndexes is store.Indexes<Text, Round> {
  fn add_keys(edit self, _puzzle_id: Text, round: Round) { @season.add(round.season_id) }
}

pub type State {
  // By user id. Members know each other by these, and only staff see email addresses.
  pub names: store.Table<Text, UserName, store.InMemory, NameIndexes> = store.Table(),
  // By the setter's id and then the draft's.
  pub drafts: store.Table<(Text, Text), Private<Draft>> = store.Table(),
  pub puzzles: store.Table<Text, Puzzle, store.InMemory, PuzzleIndexes> = store.Table(),
  // Each setter's own layout, by the puzzle's id.
  pub solutions: store.Table<Text, Private<Layout>> = store.Table(),
  // By the puzzle's id and then the player's.
  pub attempts: store.Table<(Text, Text), Attempt, store.InMemory, AttemptIndexes> = store.Table(),
  // By the same two ids, and then the shot's number, from 1.
  pub shots: store.Table<(Text, Text, Int), Private<Layout>> = store.Table(),
  // By id, which puts the oldest first.
  pub seasons: store.Table<Text, Season, store.InMemory, SeasonIndexes> = store.Table(),
  // By the puzzle's id.
  pub rounds: store.Table<Text, Round, store.InMemory, RoundIndexes> = store.Table(),
}

pub State is store.Tables

pub fn State.attempt(self, puzzle_id: Str, player_id: Str) -> Attempt {
  @attempts.get((puzzle_id, player_id)) else Attempt {}
}

// How many of the setter's puzzles are open, or closed in the last day.
pub fn State.recent_puzzles(self, setter_id: Str, now: Moment) -> Int {
  @puzzles.all_by(it => it.setter).under(setter_id).after((setter_id, now - 24h)).count()
}

// The season that's running, and its id.
pub fn State.running_season(self) -> (Text, Season)? {
  @seasons.all_with_key(it => it.is_running, true).to_list().first()
}

// This includes those that have been taken down.
pub fn State.round_count(self, season_id: Str) -> Int {
  @rounds.count_by(it => it.season, season_id)
}

// A round that's been taken down doesn't count as open.
pub fn State.has_open_round(self, season_id: Str) -> Bool {
  // `finish` and `State.rules` both call this, so only this claim would notice a slip in it.
  claim result == any id: Text {
    @rounds.row(id)?.season_id == season_id
      and @puzzles.row(id) is some(puzzle)
      and not puzzle.is_closed
      and not puzzle.is_taken_down
  }

  @rounds.all_with_key(it => it.season, season_id).keys().any(id => {
    @puzzles.get(id) is some(puzzle) and not puzzle.is_closed and not puzzle.is_taken_down
  })
}

pub const database = saved_state.Database<State>.new()

// Users sign in with an email address that they've shown is theirs. Their session is in a cookie.
pub const store_options: saved_state.Options = saved_state.Options {
  members: members.Options {
    token_transport: :cookie,
    names: :confirmed_emails,
    // This lets admins demote or disable each other, so that one who leaves can be removed.
    top_role: Role.admin.rank(),
  },
}

pub State is saved_state.Stored {
  keeps_members = true
  keeps_jobs = true
  staff_role = Role.staff.rank()  // The lowest rank for an export that takes `Staff`.

  // This runs after every change, whichever mutation, job or sign-up made it. If a rule is broken,
  // nothing is saved. Each `keeps_rule` is proved as well, and state.tests breaks every rule.
  fn rules(before: State, after: State, edit tx: saved_state.Tx) {
    // Every table is listed, so that a new one won't compile until its rules have been considered.
    State {
      names,
      drafts: _,
      puzzles: _,
      solutions: _,
      attempts: _,
      shots: _,
      seasons: _,
      rounds: _,
    } = after

    only_own_name = names.all_changes(before.names, (member_id, _, _) => member_id == tx.user_id)
    tx.guard_rule(
      "only staff can set someone else's name",
      only_own_name or tx.role >= Role.staff.rank(),
    )

    kept_names = tx.keeps_rule(
      "nobody gets a name that another account has",
      rules.new_names_are_free(before, after, tx.user_id, tx.role),
    )
    proved require kept_names

    kept_drafts = tx.keeps_rule(
      "only its setter can change a draft",
      rules.only_own_drafts(before, after, tx.user_id),
    )
    proved require kept_drafts

    kept_few =
      tx.keeps_rule("nobody gets more than 50 drafts", rules.drafts_have_room(before, after))
    proved require kept_few

    kept_solved = tx.keeps_rule(
      "a bench is published only if its setter's layout solves it",
      rules.solved_by_setter(before, after, tx.user_id),
    )
    proved require kept_solved

    kept_fixed =
      tx.keeps_rule("a published bench never changes", rules.puzzles_are_fixed(before, after))
    proved require kept_fixed

    kept_term = tx.keeps_rule(
      "a puzzle opens for one of the terms",
      rules.opens_for_a_term(before, after, tx.now),
    )
    proved require kept_term

    kept_room = tx.keeps_rule(
      "a setter with 100 recent puzzles publishes no more",
      rules.setter_has_room(before, after, tx.now),
    )
    proved require kept_room

    kept_closing = tx.keeps_rule(
      "a puzzle closes once, on time or, unless it's a round, by its setter",
      rules.closes_once(before, after, tx.user_id, tx.now),
    )
    proved require kept_closing

    kept_down = tx.keeps_rule(
      "only staff take a puzzle down, and it's never put back",
      rules.stays_down(before, after, tx.role),
    )
    proved require kept_down

    kept_fair =
      tx.keeps_rule("a shot is fair", rules.shots_are_fair(before, after, tx.user_id, tx.now))
    proved require kept_fair

    kept_counted =
      tx.keeps_rule("a score follows from the shots", rules.scores_follow_shots(before, after))
    proved require kept_counted

    kept_staff =
      tx.keeps_rule("only staff run a season", rules.staff_run_seasons(before, after, tx.role))
    proved require kept_staff

    kept_single = tx.keeps_rule("one season runs at a time", rules.one_season_runs(before, after))
    proved require kept_single

    kept_final = tx.keeps_rule(
      "a season keeps its number of best rounds, and finishing it is final",
      rules.seasons_are_fixed(before, after),
    )
    proved require kept_final

    kept_finish = tx.keeps_rule(
      "a season isn't finished while a round is open",
      rules.finishes_after_its_rounds(before, after),
    )
    proved require kept_finish

    kept_open = tx.keeps_rule(
      "only an open puzzle becomes a round, of the running season, and it stays one",
      rules.rounds_begin_open(before, after, tx.now),
    )
    proved require kept_open

    kept_numbers = tx.keeps_rule(
      "a season's rounds are numbered from 1 to 30",
      rules.rounds_are_numbered(before, after),
    )
    proved require kept_numbers
  }
}
