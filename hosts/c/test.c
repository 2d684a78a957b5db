// Tests what only a caller in C can: values crossing over, who frees them, and bad arguments.
#include <stdio.h>
#include <stdlib.h>
#include "ancient.h"

#define EXPECT(condition) expect(condition, #condition, __LINE__)

static void expect(bool is_true, const char *condition, int line) {
  if (is_true) return;
  fprintf(stderr, "test.c:%d: failed: %s\n", line, condition);
  exit(1);
}

static int64_t squares[] = {10, 11, 12, 13, 14, 15};
static ancient_Route routes[] = {{.squares = {squares, 6, 0}}, {.squares = {squares, 6, 0}}};
static ancient_Score scores[] = {
  {.steps = 0},
  {.steps = 1, .can_enter = true},
  {.steps = 2, .can_enter = true},
  {.steps = 3, .can_enter = true},
  {.steps = 4, .can_enter = true},
};
static ancient_Score twos_and_fours[] = {{.steps = 2, .can_enter = true}, {.steps = 4, .can_enter = true}};
static const ancient_Sticks fair_sticks = {.count = 4, .marked_per_thousand = 500};
static const ancient_Strategy two_strategies[] = {ancient_Strategy_foremost, ancient_Strategy_random};
static const ancient_StrategySlice runners = {two_strategies, 2};

// One piece each on six shared squares. The second player captures, and wins on the fourth turn.
static ancient_Setup duel(void) {
  static int64_t record[] = {3, 3, 0, 4};
  return (ancient_Setup){
    .rules = {
      .routes = {routes, 2, 0},
      .pieces = 1,
      .scores = {scores, 5, 0},
      .capturing = {.effect = ancient_Capture_send_back},
      .passing = ancient_Passing_when_stuck,
    },
    .throws = {.kind = ancient_Throws_recorded, .recorded = {record, 4, 0}},
    .turn_limit = 100,
  };
}

static ancient_Game begin(ancient_Setup setup) {
  ancient_GameOrBadSetup made = ancient_Game_new(&setup);
  EXPECT(made.kind == ancient_GameOrBadSetup_ok);
  return made.ok;
}

// Surveys a setup's rules, with its turn limit, on seed 1 alone.
static ancient_SurveyOrBadSetup survey_once(ancient_Setup setup, ancient_Sticks sticks, ancient_StrategySlice players) {
  int64_t seed = 1;
  return ancient_survey(&setup.rules, &sticks, (ancient_IntSlice){&seed, 1}, players, setup.turn_limit);
}

static void play_only_move(ancient_Game *game) {
  ancient_MoveList moves = ancient_Game_legal_moves(game);
  EXPECT(moves.size == 1);
  EXPECT(ancient_Game_play(game, &moves.data[0]).kind == ancient_NothingOrBadMove_ok);
  ancient_drop_MoveList(&moves);
}

static void a_game_is_played_replayed_and_undone(void) {
  ancient_Game game = begin(duel());
  ancient_NothingOrBadMove pass = ancient_Game_play(&game, &(ancient_Move){.kind = ancient_Move_pass});
  EXPECT(pass.kind == ancient_NothingOrBadMove_failed && pass.failed == ancient_BadMove_not_legal);

  for (int turn = 0; turn < 4; turn++) play_only_move(&game);
  ancient_Status status = ancient_Game_status(&game);
  EXPECT(status.kind == ancient_Status_won && status.won == 1);
  ancient_TurnList replay = ancient_Game_replay(&game);

  for (int turn = 0; turn < 3; turn++) EXPECT(ancient_Game_undo(&game));
  ancient_Position position = ancient_Game_position(&game);
  ancient_Place piece = position.sides.data[0].pieces.data[0];
  EXPECT(piece.kind == ancient_Place_on_board && piece.on_board.square == 12);
  EXPECT(position.player == 1 && ancient_Game_throw_at(&game, position.turn).value == 3);
  ancient_drop_Position(&position);
  ancient_drop_Game(&game);

  // A replay is the caller's own, so it outlives the undo and the game.
  EXPECT(replay.size == 4 && replay.data[1].move.advance.captures == 1);
  EXPECT(replay.data[1].after.sides.data[0].pieces.data[0].kind == ancient_Place_waiting);
  ancient_drop_TurnList(&replay);
}

static void a_game_keeps_its_own_copy_of_the_rules(void) {
  ancient_Game game = begin(duel());
  squares[2] = 99;
  ancient_MoveList moves = ancient_Game_legal_moves(&game);
  squares[2] = 12;
  EXPECT(moves.data[0].advance.to.on_board.square == 12);
  ancient_drop_MoveList(&moves);
  ancient_drop_Game(&game);
}

static void bad_setups_are_refused(void) {
  ancient_GameOrBadSetup made = ancient_Game_new(&(ancient_Setup){0});
  EXPECT(made.kind == ancient_GameOrBadSetup_failed && made.failed.kind == ancient_BadSetup_no_routes);

  // A value outside its type stops the call before it begins.
  ancient_Setup setup = duel();
  setup.rules.pieces = -1;
  EXPECT(ancient_TRY(NULL, made = ancient_Game_new(&setup)) != ancient_RETURNED);
  setup = duel();
  setup.rules.finishing = 7;
  EXPECT(ancient_TRY(NULL, made = ancient_Game_new(&setup)) != ancient_RETURNED);
}

// Makes two games, and stops a call about the first. Returns how a call about the second then goes.
static ancient_TryStatus after_a_stopped_call(ancient_Heap *heap) {
  ancient_Game first, second;
  EXPECT(ancient_TRY(heap, first = begin(duel()), second = begin(duel())) == ancient_RETURNED);
  EXPECT(ancient_TRY(heap, ancient_Game_throw_at(&first, -1)) == ancient_PANICKED);

  ancient_TryStatus status = ancient_TRY(heap, ancient_Game_summary(&second));
  ancient_TRY(heap, ancient_drop_Game(&first), ancient_drop_Game(&second));
  return status;
}

// README.md warns of this.
static void a_stopped_call_loses_every_game_on_its_heap(void) {
  ancient_Heap heap = {0};
  EXPECT(after_a_stopped_call(&heap) == ancient_HEAP_LOST);
  EXPECT(after_a_stopped_call(NULL) == ancient_RETURNED);
}

// Tries numbers of every size, from INT64_MAX and INT64_MIN down to 0 and -1.
static void across_the_integers(void (*test)(int64_t)) {
  for (int shift = 0; shift < 64; shift++) {
    test(INT64_MAX >> shift);
    test(-(INT64_MAX >> shift) - 1);
  }
}

static bool is_same_fault(ancient_BadSetup a, ancient_BadSetup b) {
  if (a.kind != b.kind) return false;
  if (a.kind == ancient_BadSetup_bad_opening) return a.bad_opening == b.bad_opening;
  if (a.kind == ancient_BadSetup_bad_jump) return a.bad_jump == b.bad_jump;
  return true;
}

// A game, a survey and the lone piece's report all have to take this setup.
static void expect_taken(ancient_Setup setup) {
  ancient_Game game = begin(setup);
  ancient_SurveyOrBadSetup found = survey_once(setup, fair_sticks, runners);
  ancient_LonePieceListOrBadSetup lone = ancient_lone_pieces(&setup.rules);
  EXPECT(found.kind == ancient_SurveyOrBadSetup_ok && lone.kind == ancient_LonePieceListOrBadSetup_ok);
  ancient_drop_Game(&game);
  ancient_drop_Survey(&found.ok);
  ancient_drop_LonePieceList(&lone.ok);
}

// They all have to refuse this one for the same fault, except that the report has no turn limit.
static void expect_refused(ancient_Setup setup, ancient_BadSetup fault) {
  ancient_GameOrBadSetup made = ancient_Game_new(&setup);
  EXPECT(made.kind == ancient_GameOrBadSetup_failed && is_same_fault(made.failed, fault));
  ancient_SurveyOrBadSetup found = survey_once(setup, fair_sticks, runners);
  EXPECT(found.kind == ancient_SurveyOrBadSetup_failed && is_same_fault(found.failed, fault));
  if (fault.kind == ancient_BadSetup_negative_turn_limit) return;

  ancient_LonePieceListOrBadSetup lone = ancient_lone_pieces(&setup.rules);
  EXPECT(lone.kind == ancient_LonePieceListOrBadSetup_failed && is_same_fault(lone.failed, fault));
}

static void a_turn_limit_is_kept_or_refused(int64_t limit) {
  ancient_Setup setup = duel();
  setup.turn_limit = limit;
  if (limit < 0) {
    expect_refused(setup, (ancient_BadSetup){.kind = ancient_BadSetup_negative_turn_limit});
    return;
  }

  expect_taken(setup);
  ancient_Game game = begin(setup);
  while (ancient_Game_play_auto(&game, ancient_Strategy_foremost)) {}
  EXPECT(ancient_Game_summary(&game).tally.turns == (limit < 4 ? limit : 4));
  ancient_drop_Game(&game);
}

// Puts the step in the second player's opening, and then at each end of a jump.
static void a_step_is_taken_or_refused(int64_t step) {
  ancient_Jump from = {.from = step, .to = {.kind = ancient_JumpEnd_waiting}};
  ancient_Jump to = {.from = 2, .to = {.kind = ancient_JumpEnd_step, .step = step}};
  ancient_BadSetup bad_opening = {.kind = ancient_BadSetup_bad_opening, .bad_opening = 1};
  ancient_BadSetup bad_jump = {.kind = ancient_BadSetup_bad_jump, .bad_jump = 1};
  struct { ancient_Route route; ancient_BadSetup fault; } cases[] = {
    {{.squares = routes[1].squares, .opening = {&step, 1, 0}}, bad_opening},
    {{.squares = routes[1].squares, .jumps = {&from, 1, 0}}, bad_jump},
    {{.squares = routes[1].squares, .jumps = {&to, 1, 0}}, bad_jump},
  };

  for (int i = 0; i < 3; i++) {
    ancient_Route both[] = {routes[0], cases[i].route};
    ancient_Setup setup = duel();
    setup.rules.routes = (ancient_RouteList){both, 2, 0};
    if (0 <= step && step < 6) expect_taken(setup);
    else expect_refused(setup, cases[i].fault);
  }
}

// The game that README.md shows.
static ancient_Setup senet(void) {
  static int64_t way[30], x_opening[] = {0, 2, 4, 6, 8}, o_opening[] = {1, 3, 5, 7, 9}, safe[] = {26, 28, 29, 30};
  static ancient_Jump water = {.from = 26, .to = {.kind = ancient_JumpEnd_step, .step = 14}};
  static ancient_Route both[] = {
    {{way, 30, 0}, {x_opening, 5, 0}, {&water, 1, 0}},
    {{way, 30, 0}, {o_opening, 5, 0}, {&water, 1, 0}},
  };
  static ancient_Score worth[] = {{5, true, true}, {1, true, true}, {2, true, false}, {3, true, false}, {4, true, true}};
  for (int step = 0; step < 30; step++) way[step] = step + 1;
  return (ancient_Setup){
    .rules = {
      .routes = {both, 2, 0},
      .pieces = 5,
      .scores = {worth, 5, 0},
      .capturing = {.effect = ancient_Capture_swap, .safe_squares = {safe, 4, 0}},
      .passing = ancient_Passing_when_stuck,
    },
    .throws = {.kind = ancient_Throws_seeded, .seeded = {.sticks = fair_sticks, .seed = 1}},
    .turn_limit = 1000,
  };
}

// Puts each number in each place of a move in turn.
static void spoiled_moves_are_refused(ancient_Game *game, ancient_Move move, ancient_BadMove why) {
  const int64_t numbers[] = {-1, INT64_MIN, INT64_MAX};
  for (int i = 0; i < 3; i++) {
    ancient_Move spoiled[] = {move, move, move, move};
    spoiled[0].advance.from.on_board.step = numbers[i];
    spoiled[1].advance.to.on_board.step = numbers[i];
    spoiled[2].advance.captures = numbers[i];
    spoiled[3].advance.jumped_from = (ancient_SpotOrNone){true, {.step = numbers[i], .square = 27}};
    for (int j = 0; j < 4; j++) {
      ancient_NothingOrBadMove played = ancient_Game_play(game, &spoiled[j]);
      EXPECT(played.kind == ancient_NothingOrBadMove_failed && played.failed == why);
    }
  }
}

static void a_move_with_an_impossible_number_is_refused(void) {
  ancient_Move move = {
    .kind = ancient_Move_advance,
    .advance = {
      .from = {.kind = ancient_Place_on_board, .on_board = {.step = 0, .square = 1}},
      .to = {.kind = ancient_Place_on_board, .on_board = {.step = 1, .square = 2}},
      .captures = 1,
    },
  };
  ancient_Game game = begin(senet()), untouched = begin(senet());
  spoiled_moves_are_refused(&game, move, ancient_BadMove_not_legal);
  EXPECT(ancient_Game_summary(&game).tally.turns == 0 && !ancient_first_difference(&game, &untouched).is_some);

  EXPECT(ancient_Game_play(&game, &move).kind == ancient_NothingOrBadMove_ok);
  while (ancient_Game_play_auto(&game, ancient_Strategy_hunter)) {}
  spoiled_moves_are_refused(&game, move, ancient_BadMove_game_over);
  ancient_drop_Game(&game);
  ancient_drop_Game(&untouched);
}

static void a_piece_that_cannot_enter_is_reported_as_stranded(void) {
  ancient_Rules rules = senet().rules;
  ancient_Score worth[5];
  for (int marks = 0; marks < 5; marks++) worth[marks] = rules.scores.data[marks];
  rules.scores.data = worth;

  for (int can_enter = 0; can_enter < 2; can_enter++) {
    for (int marks = 0; marks < 5; marks++) worth[marks].can_enter = can_enter;
    ancient_LonePieceListOrBadSetup found = ancient_lone_pieces(&rules);
    EXPECT(found.kind == ancient_LonePieceListOrBadSetup_ok && found.ok.size == 2);
    for (int player = 0; player < 2; player++) {
      ancient_LonePiece piece = found.ok.data[player];
      EXPECT(piece.can_finish && piece.dead_ends.size == 0 && piece.can_finish_from_waiting == can_enter);
    }
    ancient_drop_LonePieceList(&found.ok);
  }
}

// Callers from before openings and jumps may fill records by position, and keep constants' numbers.
static void an_older_caller_gets_the_same_answers(void) {
#pragma GCC diagnostic push
#pragma GCC diagnostic ignored "-Wmissing-field-initializers"
  ancient_Route both[] = {{{squares, 6, 0}}, {{squares, 6, 0}}};
  ancient_Advance entry = {{.kind = ancient_Place_waiting}, {.kind = ancient_Place_on_board, .on_board = {2, 12}}, 0};
#pragma GCC diagnostic pop
  ancient_Setup setup = duel();
  setup.rules.routes = (ancient_RouteList){both, 2, 0};
  ancient_Game game = begin(setup);
  ancient_Move move = {.kind = ancient_Move_advance, .advance = entry};
  EXPECT(ancient_Game_play(&game, &move).kind == ancient_NothingOrBadMove_ok);
  ancient_drop_Game(&game);

  ancient_Tally tally = {0, 1, 2, 3, 4, 5, 6};
  EXPECT(tally.choices == 3 && tally.captures == 4 && tally.moves_or_passes == 5 && tally.jumps == 6);
  EXPECT(ancient_Aspect_player == 0 && ancient_Aspect_ending == 5 && ancient_Aspect_opening == 6);
  EXPECT(ancient_BadSetup_negative_turn_limit == 8);
  EXPECT(ancient_Strategy_foremost == 0 && ancient_Strategy_hindmost == 1);
  EXPECT(ancient_Strategy_hunter == 2 && ancient_Strategy_random == 3);
}

// Only four marks, which these sticks hardly ever show, would finish the piece on the last square.
// Every other throw would bounce it back, so it's never moved.
static void every_call_takes_a_wary_player(void) {
  ancient_Route route = {.squares = {squares, 6, 0}, .opening = {(int64_t[]){5}, 1, 0}};
  ancient_StrategySlice wary = {(ancient_Strategy[]){ancient_Strategy_wary}, 1};
  ancient_Sticks sticks = {.count = 4, .marked_per_thousand = 1};
  ancient_Score worth[] = {scores[3], scores[4], scores[3], scores[4], scores[1]};
  ancient_Setup setup = duel();
  setup.rules.routes = (ancient_RouteList){&route, 1, 0};
  setup.rules.scores = (ancient_ScoreList){worth, 5, 0};
  setup.rules.finishing = ancient_Finishing_bounce;
  setup.rules.passing = ancient_Passing_at_will;
  setup.throws = (ancient_Throws){.kind = ancient_Throws_seeded, .seeded = {.sticks = sticks, .seed = 1}};

  ancient_Game game = begin(setup);
  EXPECT(ancient_Game_play_auto(&game, ancient_Strategy_wary));
  EXPECT(ancient_Game_play_out(&game, wary).kind == ancient_NothingOrBadSetup_ok);
  ancient_TurnList replay = ancient_Game_replay(&game);
  EXPECT(replay.size == 100);
  for (size_t turn = 0; turn < replay.size; turn++) EXPECT(replay.data[turn].move.kind == ancient_Move_pass);
  ancient_drop_TurnList(&replay);
  ancient_drop_Game(&game);

  ancient_SurveyOrBadSetup found = survey_once(setup, sticks, wary);
  EXPECT(found.kind == ancient_SurveyOrBadSetup_ok && found.ok.unfinished == 1);
  EXPECT(found.ok.games.data[0].tally.moves_or_passes == 100);
  ancient_drop_Survey(&found.ok);
}

static void a_game_that_never_ends_is_unfinished(void) {
  enum { LIMIT = ancient_max_turn_limit };
  EXPECT(LIMIT == 100000);
  ancient_Sticks stick = {.count = 1, .marked_per_thousand = 500};
  ancient_Setup setup = duel();
  setup.rules.scores = (ancient_ScoreList){twos_and_fours, 2, 0};
  setup.rules.finishing = ancient_Finishing_bounce;
  setup.throws = (ancient_Throws){.kind = ancient_Throws_seeded, .seeded = {.sticks = stick, .seed = INT64_MIN}};
  setup.turn_limit = INT64_MAX;

  ancient_Game game = begin(setup);
  EXPECT(ancient_Game_play_out(&game, runners).kind == ancient_NothingOrBadSetup_ok);
  ancient_Summary summary = ancient_Game_summary(&game);
  EXPECT(summary.status.kind == ancient_Status_unfinished);
  EXPECT(summary.status.unfinished == ancient_Cutoff_turn_limit && summary.tally.turns == LIMIT);
  EXPECT(!ancient_first_difference(&game, &game).is_some);

  int undone = 0;
  while (ancient_Game_undo(&game)) undone++;
  EXPECT(undone == LIMIT);
  ancient_drop_Game(&game);
}

static void a_board_far_larger_than_any_found_is_played_to_a_win(void) {
  enum { SQUARES = 500 };
  int64_t long_way[SQUARES];
  for (int i = 0; i < SQUARES; i++) long_way[i] = i;
  ancient_Route both[] = {{.squares = {long_way, SQUARES, 0}}, {.squares = {long_way, SQUARES, 0}}};
  ancient_Setup setup = duel();
  setup.rules.routes = (ancient_RouteList){both, 2, 0};
  setup.rules.pieces = 100;
  setup.turn_limit = ancient_max_turn_limit;

  ancient_SurveyOrBadSetup found = survey_once(setup, fair_sticks, runners);
  EXPECT(found.kind == ancient_SurveyOrBadSetup_ok);
  EXPECT(found.ok.games.data[0].status.kind == ancient_Status_won);
  ancient_drop_Survey(&found.ok);
}

// With throws of 2 and 4 steps, a piece reaches every other square, and never a finish that's an odd
// number of steps away.
static void a_lone_piece_is_followed_along_a_million_squares(void) {
  enum { SQUARES = 1000000 };
  static int64_t long_way[SQUARES];
  for (int i = 0; i < SQUARES; i++) long_way[i] = -i;
  ancient_Route both[] = {{.squares = {long_way, SQUARES, 0}}, {.squares = {long_way, SQUARES - 1, 0}}};
  ancient_Rules rules = duel().rules;
  rules.routes = (ancient_RouteList){both, 2, 0};
  rules.scores = (ancient_ScoreList){twos_and_fours, 2, 0};
  rules.finishing = ancient_Finishing_bounce;

  ancient_LonePieceListOrBadSetup found = ancient_lone_pieces(&rules);
  EXPECT(found.kind == ancient_LonePieceListOrBadSetup_ok && found.ok.size == 2);
  ancient_LonePiece first = found.ok.data[0], second = found.ok.data[1];
  EXPECT(!first.can_finish && first.dead_ends.size == SQUARES / 2);
  for (int i = 0; i < SQUARES / 2; i++) {
    EXPECT(first.dead_ends.data[i].step == 2 * i + 1 && first.dead_ends.data[i].square == -(2 * i + 1));
  }
  EXPECT(second.can_finish && second.dead_ends.size == 0);
  ancient_drop_LonePieceList(&found.ok);
}

// Every throw is worth two steps, and a piece begins on each even step. Each jump carries it to the
// odd steps, from which it can't finish.
static void a_lone_piece_is_tried_from_half_a_million_places(void) {
  enum { SQUARES = 1000000, JUMPS = 100, GAP = SQUARES / JUMPS };
  static int64_t long_way[SQUARES], opening[SQUARES / 2];
  ancient_Jump jumps[JUMPS];
  for (int i = 0; i < SQUARES; i++) long_way[i] = i;
  for (int i = 0; i < SQUARES / 2; i++) opening[i] = 2 * i;
  for (int i = 0; i < JUMPS; i++) jumps[i] = (ancient_Jump){.from = i * GAP + 2, .to = {.step = i * GAP + 3}};
  ancient_Route route = {
    .squares = {long_way, SQUARES, 0}, .opening = {opening, SQUARES / 2, 0}, .jumps = {jumps, JUMPS, 0},
  };
  ancient_Rules rules = duel().rules;
  rules.routes = (ancient_RouteList){&route, 1, 0};
  rules.pieces = SQUARES / 2;
  rules.scores = (ancient_ScoreList){&scores[2], 1, 0};

  // The dead ends are the odd steps from 3 up, and the even ones before the last jump's start.
  ancient_LonePieceListOrBadSetup found = ancient_lone_pieces(&rules);
  EXPECT(found.kind == ancient_LonePieceListOrBadSetup_ok && !found.ok.data[0].can_finish);
  EXPECT(found.ok.data[0].dead_ends.size == (SQUARES / 2 - 1) + (SQUARES - GAP + 2) / 2);
  ancient_drop_LonePieceList(&found.ok);
}

int main(void) {
  a_game_is_played_replayed_and_undone();
  a_game_keeps_its_own_copy_of_the_rules();
  bad_setups_are_refused();
  a_stopped_call_loses_every_game_on_its_heap();
  across_the_integers(a_turn_limit_is_kept_or_refused);
  across_the_integers(a_step_is_taken_or_refused);
  a_move_with_an_impossible_number_is_refused();
  a_piece_that_cannot_enter_is_reported_as_stranded();
  an_older_caller_gets_the_same_answers();
  every_call_takes_a_wary_player();
  a_game_that_never_ends_is_unfinished();
  a_board_far_larger_than_any_found_is_played_to_a_win();
  a_lone_piece_is_followed_along_a_million_squares();
  a_lone_piece_is_tried_from_half_a_million_places();
}
