usage: ur [replay GUESS SEED | play GUESS SEED]
The guesses are: usual long swap backlog walls no-pass doubled
