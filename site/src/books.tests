// Books with these ticks of Eating, Sweeping, Walking, Resting and Scared.
pub fn books_of(ticks: [Int; 5], score: Score) -> Books { Books { ticks, score } }
