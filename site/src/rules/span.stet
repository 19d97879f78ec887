// A stretch of time or of road. It includes `from`, and stops just short of `to`.
pub data Span { from: Int, to: Int }

pub fn Span.has(self, point: Int) -> Bool { @from <= point < @to }

pub fn Span.length(self) -> Int { @to - @from }

pub fn Span.middle(self) -> Int { (@from + @to) / 2 }
