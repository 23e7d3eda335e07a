// The tests behind `State.rules`. Each compares the State before a change with the State after it.
import server/private_rows { Private }
import ../share/outcome
import ../share/parts
import ../share/term { Term }
import ./names { key_of }
import ./roles { Role }
import ./state { Puzzle, Round, State }

// An account may keep a name that it shares. An admin from the server's settings names themselves.
pub fn new_names_are_free(before: State, after: State, user_id: Str, role: Int) -> Bool {
  after.names.all_changes(before.names, (id, old_name, new_name) => {
    name = new_name else return true
    key = key_of(name)
    if old_name is some(was) and key_of(was) == key { return true }
    if key == key_of("Admin") { return id == user_id and role >= Role.admin.rank() }
    after.names.count_by(it => it.key, key) == 1
  })
}

pub fn only_own_drafts(before: State, after: State, user_id: Str) -> Bool {
  after.drafts.all_changes(before.drafts, (key, _, draft) => {
    key.0 == user_id and (draft is none or draft?.owner == user_id)
  })
}

pub fn drafts_have_room(before: State, after: State) -> Bool {
  after.drafts.all_changes(before.drafts, (key, old_draft, _) => {
    old_draft is not none or after.drafts.count_under(key.0) <= 50
  })
}

pub fn solved_by_setter(before: State, after: State, user_id: Str) -> Bool {
  after.puzzles.all_changes(before.puzzles, (id, old_puzzle, new_puzzle) => {
    if old_puzzle is not none { return true }
    puzzle = new_puzzle else return true
    stored = after.solutions.get(id) else return false
    solution = stored.read(private_rows.read_as(user_id)) else return false
    puzzle.setter_id == user_id and outcome.solves(puzzle.bench, solution.parts)
  })
}

pub fn puzzles_are_fixed(before: State, after: State) -> Bool {
  after.solutions.all_old_rows(before.solutions, _ => false)
    and after.puzzles.all_changes(before.puzzles, (_, old_puzzle, new_puzzle) => {
      was = old_puzzle else return true
      puzzle = new_puzzle else return false
      was == Puzzle {
        ..puzzle,
        closes_at: was.closes_at,
        is_closed: was.is_closed,
        is_taken_down: was.is_taken_down,
      }
    })
}

pub fn opens_for_a_term(before: State, after: State, now: Moment) -> Bool {
  after.puzzles.all_changes(before.puzzles, (_, old_puzzle, new_puzzle) => {
    (none, some(puzzle)) = (old_puzzle, new_puzzle) else return true
    not puzzle.is_closed and Term.all.any(term => puzzle.closes_at == now + term.length)
  })
}

// A puzzle is never removed, so this is what keeps one setter from filling the server.
pub fn setter_has_room(before: State, after: State, now: Moment) -> Bool {
  after.puzzles.all_changes(before.puzzles, (_, old_puzzle, new_puzzle) => {
    (none, some(puzzle)) = (old_puzzle, new_puzzle) else return true
    before.recent_puzzles(puzzle.setter_id, now) < 100
  })
}

pub fn closes_once(before: State, after: State, user_id: Str, now: Moment) -> Bool {
  after.puzzles.all_changes(before.puzzles, (id, old_puzzle, new_puzzle) => {
    (some(was), some(puzzle)) = (old_puzzle, new_puzzle) else return true
    if puzzle.is_closed == was.is_closed { return puzzle.closes_at == was.closes_at }
    may_close = (user_id == was.setter_id and not after.rounds.has(id)) or now >= was.closes_at
    puzzle.is_closed and may_close and puzzle.closes_at == min(was.closes_at, now)
  })
}

pub fn stays_down(before: State, after: State, role: Int) -> Bool {
  after.puzzles.all_changes(before.puzzles, (_, old_puzzle, new_puzzle) => {
    is_down = new_puzzle?.is_taken_down == true
    if old_puzzle?.is_taken_down == true {
      is_down
    } else {
      not is_down or role >= Role.staff.rank()
    }
  })
}

// A shot is its player's own, in time and within the supply. It's counted, and it never changes.
pub fn shots_are_fair(before: State, after: State, user_id: Str, now: Moment) -> Bool {
  after.shots.all_changes(before.shots, (key, old_shot, new_shot) => {
    (puzzle_id, player_id, number) = key
    puzzle = before.puzzles.get(puzzle_id) else return false
    stored = new_shot else return false
    layout = stored.read(private_rows.read_as(player_id)) else return false
    is_player = player_id == user_id and player_id != puzzle.setter_id
    is_in_time = not puzzle.is_closed and now < puzzle.closes_at
    is_counted = before.attempt(puzzle_id, player_id).shots != number
      and after.attempt(puzzle_id, player_id).shots == number
    old_shot is none
      and is_player
      and is_in_time
      and not puzzle.is_taken_down
      and is_counted
      and parts.misfit(puzzle.bench, layout.parts) is none
  })
}

// A score changes only by one new shot, which decides whether it's solved. Then it's final.
pub fn scores_follow_shots(before: State, after: State) -> Bool {
  after.attempts.all_changes(before.attempts, (key, _, new_attempt) => {
    (puzzle_id, player_id) = key
    was = before.attempt(puzzle_id, player_id)
    attempt = new_attempt else return false
    puzzle = before.puzzles.get(puzzle_id) else return false
    stored = after.shots.get((puzzle_id, player_id, attempt.shots)) else return false
    layout = stored.read(private_rows.read_as(player_id)) else return false
    not was.is_solved
      and attempt.shots == was.shots + 1
      and not before.shots.has((puzzle_id, player_id, attempt.shots))
      and attempt.is_solved == outcome.solves(puzzle.bench, layout.parts)
  })
}

pub fn staff_run_seasons(before: State, after: State, role: Int) -> Bool {
  after.seasons.all_changes(before.seasons, (_, _, _) => role >= Role.staff.rank())
    and after.rounds.all_changes(before.rounds, (_, _, _) => role >= Role.staff.rank())
}

pub fn one_season_runs(before: State, after: State) -> Bool {
  after.seasons.all_changes(before.seasons, (_, old_season, new_season) => {
    is_starting = new_season?.is_running() == true and old_season?.is_running() != true
    not is_starting or after.seasons.count_by(it => it.is_running, true) == 1
  })
}

pub fn seasons_are_fixed(before: State, after: State) -> Bool {
  after.seasons.all_changes(before.seasons, (_, old_season, new_season) => {
    was = old_season else return true
    season = new_season else return false
    season.best == was.best and (was.is_running() or season.finished_at == was.finished_at)
  })
}

pub fn finishes_after_its_rounds(before: State, after: State) -> Bool {
  after.seasons.all_changes(before.seasons, (id, old_season, new_season) => {
    is_finishing = new_season?.is_running() == false and old_season?.is_running() != false
    not is_finishing or not after.has_open_round(id)
  })
}

pub fn rounds_begin_open(before: State, after: State, now: Moment) -> Bool {
  after.rounds.all_changes(before.rounds, (id, old_round, new_round) => {
    (none, some(round)) = (old_round, new_round) else return false
    puzzle = after.puzzles.get(id) else return false
    is_open = not puzzle.is_closed and now < puzzle.closes_at and not puzzle.is_taken_down
    is_open and after.seasons.get(round.season_id)?.is_running() == true
  })
}

pub fn rounds_are_numbered(before: State, after: State) -> Bool {
  after.rounds.all_changes(before.rounds, (_, _, new_round) => {
    Round { season_id, number } = new_round else return true
    number == before.round_count(season_id) + 1
      and number == after.round_count(season_id)
      and number <= 30
  })
}
