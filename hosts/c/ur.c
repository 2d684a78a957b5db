// A historian's program: seven guesses at the rules for the board from Ur, with four sticks.
//
//   ur                    compares the guesses over the same thousand sets of throws
//   ur replay GUESS SEED  shows one of those games
//   ur play GUESS SEED    lets you play it, as X
#include <errno.h>
#include <inttypes.h>
#include <stdio.h>
#include <stdlib.h>
#include <string.h>
#include "ancient.h"

#define COUNT(array) (sizeof(array) / sizeof *(array))
#define LIST(array) {array, COUNT(array), 0}

enum { GAMES = 1000, TURN_LIMIT = 1000 };

//  0  1  2  3        6  7
//  8  9 10 11 12 13 14 15
// 16 17 18 19       22 23
static int64_t short_x[] = {3, 2, 1, 0, 8, 9, 10, 11, 12, 13, 14, 15, 7, 6};
static int64_t short_o[] = {19, 18, 17, 16, 8, 9, 10, 11, 12, 13, 14, 15, 23, 22};
static int64_t long_x[] = {3, 2, 1, 0, 8, 9, 10, 11, 12, 13, 14, 6, 7, 15, 23, 22};
static int64_t long_o[] = {19, 18, 17, 16, 8, 9, 10, 11, 12, 13, 14, 22, 23, 15, 7, 6};
static int64_t rosettes[] = {0, 6, 11, 16, 22};
static ancient_Route short_routes[] = {{.squares = LIST(short_x)}, {.squares = LIST(short_o)}};
static ancient_Route long_routes[] = {{.squares = LIST(long_x)}, {.squares = LIST(long_o)}};

// What 0 to 4 marks are worth.
#define STEPS(n) {.steps = n, .can_enter = true}
static ancient_Score by_marks[] = {STEPS(0), STEPS(1), STEPS(2), STEPS(3), STEPS(4)};
static ancient_Score doubled[] = {STEPS(0), STEPS(2), STEPS(4), STEPS(6), STEPS(8)};
static ancient_Score blank_is_five[] = {STEPS(5), STEPS(1), STEPS(2), STEPS(3), STEPS(4)};

static const ancient_Sticks sticks = {.count = 4, .marked_per_thousand = 500};
static const ancient_Strategy hunters[] = {ancient_Strategy_hunter, ancient_Strategy_hunter};
static const ancient_StrategySlice players = {hunters, COUNT(hunters)};

enum { USUAL, LONG, SWAP, BACKLOG, WALLS, NO_PASS, DOUBLED, GUESSES };
static const char *const names[GUESSES] = {"usual", "long", "swap", "backlog", "walls", "no-pass", "doubled"};

static const char symbols[] = "XO";

static ancient_Rules rules_for(int guess) {
  ancient_Rules rules = {
    .routes = LIST(short_routes),
    .pieces = 7,
    .scores = LIST(by_marks),
    .extra_throw_squares = LIST(rosettes),
    .entering = {.at = ancient_Entry_by_throw},
    .blocking = {.barrier = ancient_Barrier_no_barrier},
    .capturing = {.effect = ancient_Capture_send_back, .safe_squares = LIST(rosettes)},
    .finishing = ancient_Finishing_exact,
    .passing = ancient_Passing_when_stuck,
  };

  switch (guess) {
    case LONG:
      rules.routes = (ancient_RouteList)LIST(long_routes);
      break;
    case SWAP:
      rules.capturing.effect = ancient_Capture_swap;
      break;
    case BACKLOG:  // Every piece has to enter before any moves on.
      rules.entering.comes_first = true;
      break;
    case WALLS:  // The long routes meet head on, and nobody may pass over an opponent.
      rules.routes = (ancient_RouteList)LIST(long_routes);
      rules.blocking.barrier = ancient_Barrier_any_opponent;
      rules.capturing.effect = ancient_Capture_no_capture;
      break;
    case NO_PASS:
      rules.scores = (ancient_ScoreList)LIST(blank_is_five);
      rules.finishing = ancient_Finishing_overshoot;
      rules.passing = ancient_Passing_forbidden;
      break;
    case DOUBLED:  // Even throws on a route of odd length never come out.
      rules.scores = (ancient_ScoreList)LIST(doubled);
      rules.finishing = ancient_Finishing_bounce;
      break;
  }
  return rules;
}

static _Noreturn void refuse(int guess, ancient_BadSetup why) {
  fprintf(stderr, "The guess %s can't be played (BadSetup %d).\n", names[guess], why.kind);
  exit(1);
}

static ancient_Game begin(int guess, int64_t seed) {
  ancient_Setup setup = {
    .rules = rules_for(guess),
    .throws = {.kind = ancient_Throws_seeded, .seeded = {.sticks = sticks, .seed = seed}},
    .turn_limit = TURN_LIMIT,
  };
  ancient_GameOrBadSetup made = ancient_Game_new(&setup);
  if (made.kind == ancient_GameOrBadSetup_failed) refuse(guess, made.failed);
  return made.ok;
}

static ancient_Game played_out(int guess, int64_t seed) {
  ancient_Game game = begin(guess, seed);
  ancient_NothingOrBadSetup played = ancient_Game_play_out(&game, players);
  if (played.kind == ancient_NothingOrBadSetup_failed) refuse(guess, played.failed);
  return game;
}

static void print_survey(int guess) {
  int64_t seeds[GAMES];
  for (int i = 0; i < GAMES; i++) seeds[i] = i + 1;
  ancient_Rules rules = rules_for(guess);
  ancient_SurveyOrBadSetup found =
    ancient_survey(&rules, &sticks, (ancient_IntSlice){seeds, GAMES}, players, TURN_LIMIT);
  if (found.kind == ancient_SurveyOrBadSetup_failed) refuse(guess, found.failed);

  double turns = 0, forced = 0, passes = 0, choices = 0;
  for (int i = 0; i < GAMES; i++) {
    ancient_Tally tally = found.ok.games.data[i].tally;
    turns += tally.turns;
    forced += tally.forced_moves;
    passes += tally.forced_passes;
    choices += tally.choices;
  }
  printf("%-8s %6" PRId64 " %6" PRId64 " %8" PRId64 " %11" PRId64 " %7.1f %7.1f %7.1f %8.1f\n",
         names[guess], found.ok.wins.data[0], found.ok.wins.data[1], found.ok.stalled,
         found.ok.unfinished, turns / GAMES, forced / GAMES, passes / GAMES, choices / GAMES);
  ancient_drop_Survey(&found.ok);
}

static void print_difference(int guess, const ancient_Game *usual) {
  static const char *const aspects[] = {
    [ancient_Aspect_player] = "who throws", [ancient_Aspect_marks] = "the throw",
    [ancient_Aspect_options] = "the legal moves", [ancient_Aspect_move] = "the move chosen",
    [ancient_Aspect_board] = "the board", [ancient_Aspect_ending] = "whether the game is over",
    [ancient_Aspect_opening] = "the opening",
  };
  ancient_Game game = played_out(guess, 1);
  ancient_DifferenceOrNone found = ancient_first_difference(usual, &game);
  if (found.is_some) {
    printf("%-8s turn %" PRId64 ", in %s\n", names[guess], found.value.turn, aspects[found.value.aspect]);
  } else {
    printf("%-8s never\n", names[guess]);
  }
  ancient_drop_Game(&game);
}

static void print_square(int64_t square) {
  printf("%c%d", 'a' + (int)(square % 8), 1 + (int)(square / 8));
}

static void print_dead_ends(int guess) {
  ancient_Rules rules = rules_for(guess);
  ancient_LonePieceListOrBadSetup found = ancient_lone_pieces(&rules);
  if (found.kind == ancient_LonePieceListOrBadSetup_failed) refuse(guess, found.failed);

  for (size_t player = 0; player < found.ok.size; player++) {
    ancient_LonePiece piece = found.ok.data[player];
    if (piece.can_finish && piece.dead_ends.size == 0) continue;
    printf("%-8s %c %s finish", names[guess], symbols[player], piece.can_finish ? "can" : "can't");
    for (size_t i = 0; i < piece.dead_ends.size; i++) {
      printf("%s%" PRId64 " (", i == 0 ? ", with dead ends on squares " : ", ", piece.dead_ends.data[i].square);
      print_square(piece.dead_ends.data[i].square);
      printf(")");
    }
    printf("\n");
  }
  ancient_drop_LonePieceList(&found.ok);
}

static void compare(void) {
  printf("guess     X won  O won  stalled  unfinished   turns  forced  passes  choices\n");
  for (int guess = 0; guess < GUESSES; guess++) print_survey(guess);

  printf("\nWith seed 1, each first differs from the usual rules on:\n");
  ancient_Game usual = played_out(USUAL, 1);
  for (int guess = USUAL + 1; guess < GUESSES; guess++) print_difference(guess, &usual);
  ancient_drop_Game(&usual);

  printf("\nWhere a lone piece can't finish, or has dead ends:\n");
  for (int guess = 0; guess < GUESSES; guess++) print_dead_ends(guess);
}

static void print_position(const ancient_Position *position) {
  char board[] = "....  .." "........" "....  ..";
  int waiting[2] = {0}, finished[2] = {0};
  for (size_t i = 0; i < COUNT(rosettes); i++) board[rosettes[i]] = '*';
  for (int player = 0; player < 2; player++) {
    ancient_PlaceList pieces = position->sides.data[player].pieces;
    for (size_t i = 0; i < pieces.size; i++) {
      if (pieces.data[i].kind == ancient_Place_waiting) waiting[player]++;
      else if (pieces.data[i].kind == ancient_Place_finished) finished[player]++;
      else board[pieces.data[i].on_board.square] = symbols[player];
    }
  }

  printf("    a b c d e f g h\n");
  for (int row = 0; row < 3; row++) {
    printf("  %d", row + 1);
    for (int column = 0; column < 8; column++) printf(" %c", board[row * 8 + column]);
    if (row != 1) printf("   %c: %d waiting, %d finished", symbols[row / 2], waiting[row / 2], finished[row / 2]);
    printf("\n");
  }
}

static void print_place(ancient_Place place) {
  if (place.kind == ancient_Place_waiting) printf("start");
  else if (place.kind == ancient_Place_finished) printf("finish");
  else print_square(place.on_board.square);
}

static void print_move(ancient_Move move) {
  if (move.kind == ancient_Move_pass) {
    printf("pass");
    return;
  }
  print_place(move.advance.from);
  printf(" to ");
  print_place(move.advance.to);
  if (move.advance.captures > 0) printf(", capturing");
}

static void print_turns(const ancient_Game *game, size_t first) {
  ancient_TurnList turns = ancient_Game_replay(game);
  for (size_t i = first; i < turns.size; i++) {
    const ancient_Turn *turn = &turns.data[i];
    printf("Turn %zu: %c throws %" PRId64 ": ", i, symbols[turn->player], turn->marks);
    print_move(turn->move);
    printf(turn->options.size == 1 ? " (forced)\n" : "\n");
  }
  ancient_drop_TurnList(&turns);
}

static void print_ending(const ancient_Game *game) {
  ancient_Position position = ancient_Game_position(game);
  print_position(&position);
  ancient_Status status = ancient_Game_status(game);
  if (status.kind == ancient_Status_won) printf("%c won", symbols[status.won]);
  else if (status.kind == ancient_Status_playing) printf("Left in play");
  else if (status.kind == ancient_Status_unfinished) printf("Unfinished");
  else if (status.stalled == ancient_Stall_deadlock) printf("Stalled, with every piece stuck,");
  else printf("Stalled, with no move and no right to pass,");
  printf(" after %" PRId64 " turns.\n", position.turn);
  ancient_drop_Position(&position);
}

static void replay(int guess, int64_t seed) {
  ancient_Game game = played_out(guess, seed);
  print_turns(&game, 0);
  print_ending(&game);
  ancient_drop_Game(&game);
}

static int64_t next_player(const ancient_Game *game) {
  ancient_Position position = ancient_Game_position(game);
  int64_t player = position.player;
  ancient_drop_Position(&position);
  return player;
}

// Asks the person what to do, and does it. Returns false if they've stopped.
static bool ask(ancient_Game *game, const ancient_Position *position) {
  print_position(position);
  printf("Turn %" PRId64 ": you throw %" PRId64 ".\n", position->turn,
         ancient_Game_throw_at(game, position->turn).value);
  ancient_MoveList moves = ancient_Game_legal_moves(game);
  for (size_t i = 0; i < moves.size; i++) {
    printf("  %zu) ", i + 1);
    print_move(moves.data[i]);
    printf("\n");
  }
  printf("Type a number, u to undo, or q to quit.\n");
  fflush(stdout);

  char word[32];
  bool goes_on = scanf("%31s", word) == 1 && strcmp(word, "q") != 0;
  if (goes_on && strcmp(word, "u") == 0) {
    while (ancient_Game_undo(game) && next_player(game) != 0) {}
  } else if (goes_on) {
    char *end;
    unsigned long number = strtoul(word, &end, 10);
    bool is_listed = *end == '\0' && number >= 1 && number <= moves.size;
    if (!is_listed || ancient_Game_play(game, &moves.data[number - 1]).kind != ancient_NothingOrBadMove_ok) {
      printf("That isn't one of the moves.\n");
    }
  }
  ancient_drop_MoveList(&moves);
  return goes_on;
}

static void play(int guess, int64_t seed) {
  ancient_Game game = begin(guess, seed);
  bool goes_on = true;
  while (goes_on && ancient_Game_status(&game).kind == ancient_Status_playing) {
    ancient_Position position = ancient_Game_position(&game);
    if (position.player == 0) goes_on = ask(&game, &position);
    else if (ancient_Game_play_auto(&game, ancient_Strategy_hunter)) print_turns(&game, position.turn);
    ancient_drop_Position(&position);
  }
  print_ending(&game);
  ancient_drop_Game(&game);
}

static int usage(void) {
  fprintf(stderr, "usage: ur [replay GUESS SEED | play GUESS SEED]\nThe guesses are:");
  for (int guess = 0; guess < GUESSES; guess++) fprintf(stderr, " %s", names[guess]);
  fprintf(stderr, "\n");
  return 2;
}

static int run(int argc, char **argv) {
  if (argc == 1) {
    compare();
    return 0;
  }
  if (argc != 4) return usage();

  int guess = 0;
  while (guess < GUESSES && strcmp(argv[2], names[guess]) != 0) guess++;
  char *end;
  errno = 0;
  int64_t seed = strtoll(argv[3], &end, 10);
  if (guess == GUESSES || errno != 0 || end == argv[3] || *end != '\0') return usage();

  if (strcmp(argv[1], "replay") == 0) replay(guess, seed);
  else if (strcmp(argv[1], "play") == 0) play(guess, seed);
  else return usage();
  return 0;
}

int main(int argc, char **argv) {
  int status = run(argc, argv);
  if (fflush(stdout) == 0 && !ferror(stdout)) return status;
  fprintf(stderr, "The output couldn't be written.\n");
  return 1;
}
