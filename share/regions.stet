// Australia's time zones. Visits and deadlines are days at the mine, wherever the reader is.

pub table Region     | title: Str                                   | zone: Str {
  western_australia  | "Western Australia (Perth)"                  | "Australia/Perth"
  northern_territory | "Northern Territory (Darwin)"                | "Australia/Darwin"
  south_australia    | "South Australia and Broken Hill (Adelaide)" | "Australia/Adelaide"
  queensland         | "Queensland (Brisbane)"                      | "Australia/Brisbane"
  south_east         | "NSW, Victoria and Tasmania (Sydney)"        | "Australia/Sydney"
}
