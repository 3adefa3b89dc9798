// The clerks. Their initials come after N, so that none is also the letter of a car.

pub table Clerk | title: Str | coat: Literal | skin: Literal | hair: Literal {
  otto          | "Otto"     | "#c2412d"     | "#f3c9a5"     | "#3a2a22"
  pia           | "Pia"      | "#1f6fb2"     | "#e9b88f"     | "#1f1a1c"
  rosa          | "Rosa"     | "#2c7d45"     | "#f6d3b8"     | "#b5481f"
  sami          | "Sami"     | "#7d47a8"     | "#b97d52"     | "#231a17"
  tilda         | "Tilda"    | "#bd3478"     | "#f3cdb0"     | "#8f8d96"
  ugo           | "Ugo"      | "#a85f00"     | "#96603c"     | "#1c1412"
  vera          | "Vera"     | "#0b7d85"     | "#d9a074"     | "#4a2c1a"
  wim           | "Wim"      | "#46506b"     | "#f5cfae"     | "#d9a52e"
}

pub fn member(clerk: Int) -> Clerk { Clerk.all[clerk] }

pub fn name(clerk: Int) -> Text { member(clerk).title }

pub fn initial(clerk: Int) -> Text { name(clerk).first_bytes(1) }
