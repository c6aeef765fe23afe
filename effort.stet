// How hard the caller wants the library to search.

// The breadth is how many drafts are kept for each angle at each beat, and the time that a search
// takes grows with it. If a search finds no plan, it's run again twice as broad, up to the maximum.
pub data Effort { breadth: Size = 8, max_breadth: Size = 128 } where 1 <= breadth <= max_breadth

// This lets finding detours ask about as many questions as a search does.
pub fn Effort.patience(self) -> Int { 2 * @breadth }

pub fn Effort.narrowest(self) -> Effort { Effort { ..self, breadth: 1 } }
