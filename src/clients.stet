// Everyone whose name can be on a wall.

// `bygone` is for the campaigns of earlier years, which nobody pays for.
pub table Trade | plural: Str {
  candidate     | "candidates"
  circus        | "circuses"
  dentist       | "dentists"
  bygone        | "old campaigns"
}

pub table Client | trade: Trade | title: Str | headline: Str    | message: Str {
  hobb           | :candidate   | "HOBB"     | "* VOTE *"       | "Clean Drains"
  quill          | :candidate   | "QUILL"    | "* ELECT *"      | "Bread for All"
  astor          | :candidate   | "ASTOR"    | "* RETURN *"     | "Lower Rates"
  zamboni        | :circus      | "ZAMBONI"  | "~ ROLL UP ~"    | "See Live Eels"
  barnaby        | :circus      | "BARNABY"  | "~ BIG TOP ~"    | "Ten Sad Bears"
  flambeau       | :circus      | "FLAMBEAU" | "~ TONIGHT ~"    | "He Eats Fire"
  yankle         | :dentist     | "YANKLE"   | "TOOTHACHE?"     | "It Won't Hurt"
  molar          | :dentist     | "MOLAR"    | "OPEN WIDE"      | "Gas on Demand"
  crowne         | :dentist     | "CROWNE"   | "SMILE AGAIN"    | "Teeth Bought"
  old_hobb       | :bygone      | "Hobb"     | "re-elect"       | "drains are ok"
  gladwin        | :bygone      | "Gladwin"  | "mayor for life" | "an honest man"
  jumbo          | :bygone      | "Jumbo"    | "positively"     | "farewell tour"
  vigoro         | :bygone      | "Vigoro"   | "nerve tonic"    | "cures most"
  tiddles        | :bygone      | "Tiddles"  | "reward"         | "lost cat"
  comet          | :bygone      | "Comet"    | "repent by 1887" | "end is nigh"
}

pub const paying_clients: List<Client> = Client.all.filter(client => client.trade is not :bygone)
pub const bygone_clients: List<Client> = Client.all.filter(client => client.trade is :bygone)
