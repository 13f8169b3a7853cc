// What an inspection can find.
import fields

pub table Finding | label: Str         | tone: Literal {
  healthy         | "Healthy"          | "success"
  doubtful        | "Doubtful"         | "warning"
  sick            | "Signs of disease" | "danger"
}

pub Finding is fields.Fields
