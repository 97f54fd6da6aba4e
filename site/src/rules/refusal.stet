// Why a form can't be saved, in words for whoever filled it in.
pub data Refusal { message: Text }

pub fn Refusal.new(message: Str) -> Refusal { Refusal { message } }
