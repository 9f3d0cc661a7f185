// Why a request is refused, which README.md explains. A case's name is the word that's sent.
pub type Refusal = wrong_key | name_in_use | full | no_seat | stale | busy | on_table | shelf_full
