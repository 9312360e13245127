// The kinds of belonging, each with a reminder for whoever hands one over.

pub table Kind | label: Str         | handover_tip: Str {
  keepsake     | "Keepsake"         | "Hand it over in person, or send it tracked."
  furniture    | "Furniture"        | "Agree on who moves it, and include any keys."
  instrument   | "Instrument"       | "Include its case and papers. A piano needs a specialist mover."
  art          | "Art"              | "Include any papers on where it came from."
  jewelry      | "Jewelry"          | "Hand it over in person, with any appraisal."
  papers       | "Books and papers" | "Offer the others copies before it goes."
  vehicle      | "Vehicle"          | "Sign over the title, and tell the insurer."
  domain       | "Domain name"      | "Check that it's renewed, unlock it, and send the transfer code."
  digital      | "Digital"          | "Transfer the files or the account, and remove old sign-ins."
}
