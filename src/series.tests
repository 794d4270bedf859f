// Returns that case of the seed, as the last of a run.
pub fn case_of(seed: u64, number: CaseNumber) -> Case { Series.cases(seed, number).case(number) }
