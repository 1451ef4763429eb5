// Every shortened word that the page knows, and what kind of word it is.
import ./cursor { Vocabulary, is_capitalised }

// The stop of one that `is_title` is in doubt even at the end of a line. One that `leads_on` always
// has something after it, so its stop is no end if it opens a sentence.
pub table Kind      | is_title: Bool | leads_on: Bool {
  title             | true           | true
  title_or_street   | true           | true
  // These are also names or words, as in "Amartya Sen" and "Gen Z".
  doubtful_title    | true           | false
  // The page doesn't say what these are short for.
  unspelled_title   | true           | false
  // "Co." may stand before a name, but it's no title, as it so often ends a firm's.
  county_or_company | false          | false
  // These stand between two things, so their stop is no end wherever they are.
  link              | false          | true
  hedge             | false          | true
  other             | false          | false
}

// The word in full before a name, and anywhere else. It stays as written where that's none.
pub data Short { kind: Kind, before_name: Text? = none, elsewhere: Text? = none }

// These match in just this case. A slash parts the meaning before a name from the one elsewhere.
const spelled = index([
  (
    :title,
    """
      Mr=Mister, Mrs=Missus, Ms=Miz, Prof=Professor, Rev=Reverend, Revd=Reverend, Cllr=Councillor,
      Sgt=Sergeant, Insp=Inspector, Supt=Superintendent, Det=Detective, Ch=Chief, Capt=Captain,
      Lt=Lieutenant, Gov=Governor, Mt=Mount, Fr=Father
      """,
  ),
  (:title_or_street, "Dr=Doctor/Drive, St=Saint/Street"),
  (:doubtful_title, "Sen=Senator, Gen=General, Col=Colonel, Rep=Representative"),
  (:county_or_company, "Co=County/Company"),
  (:link, "e.g=for example, i.e=that is, vs=versus, v=versus"),
  (:hedge, "approx=approximately, Approx=Approximately"),
  (
    :other,
    """
      Rd=Road, Ave=Avenue, Ltd=Limited, Inc=Incorporated, Corp=Corporation, Jr=Junior, Sr=Senior,
      Govt=Government, govt=government, Dept=Department, dept=department, etc=et cetera,
      eg=for example, plc=P-L-C, mph=miles an hour, km=kilometres, Tues=Tuesday, Weds=Wednesday,
      Thurs=Thursday, Fri=Friday
      """,
  ),
])

// These match if they start with a capital.
const unspelled_titles = Vocabulary("maj brig cpl pte cdr cmdr adm rt hon pres sec mgr messrs mme")

const unspelled_others = Vocabulary("""
  jan feb mar apr jun jul aug sep sept oct nov dec mon tue wed thu thur sat sun no nos bros jnr snr esq
  assn univ vol fig
  """)

fn index(groups: [(Kind, Str)]) -> Map<Text, Short> {
  var all = Map<Text, Short>()
  for (kind, list) in groups {
    for entry in list.split(',') {
      (word, some(full)) = entry.trim().cut('=') else panic("each entry has an equals sign")
      all[word] = match full.cut('/') {
        (first, some(second)) => Short { kind, before_name: first, elsewhere: second }
        _ if kind.is_title => Short { kind, before_name: full }
        else => Short { kind, elsewhere: full }
      }
    }
  }

  all
}

// It's none for a word that the page doesn't spell out.
pub fn spelling_of(word: Str) -> Short? { spelled.get(word) }

// It's none for a word that the page doesn't know to be short for anything.
pub fn kind_of(word: Str) -> Kind? {
  if spelled.get(word) is some(short) { return short.kind }
  if not is_capitalised(word) { return none }
  if unspelled_titles.has(word) { return :unspelled_title }
  if unspelled_others.has(word) { :other } else { none }
}

pub fn is_title(word: Str) -> Bool { kind_of(word)?.is_title == true }
