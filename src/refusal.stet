// Why a design can't be used, with a sentence for each problem.
pub data Refusal { problems: List<Text> }

pub fn refusal(problem: Str) -> Refusal { Refusal { problems: [problem] } }
