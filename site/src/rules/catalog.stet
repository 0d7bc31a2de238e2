// The houses that are waiting to be moved, from the smallest to the largest.
import json { Json }
import ./blueprint
import ./house { House }

pub table Job | title: Str     | owner: Str      | town: Str {
  cottage     | "Wren Cottage" | "Mrs. Pell"     | "Nether Wick"
  toll_gate   | "Toll Gate"    | "Miss Farthing" | "Longford"
  bakery      | "The Bakery"   | "Mr. Crumb"     | "Much Barley"
  chapel      | "Old Chapel"   | "Parson Tansy"  | "High Marrow"
}

pub Job is Json

pub fn Job.next(self) -> Job? { Job.all.get(Int(self) + 1) }

pub fn Job.house(self) -> House {
  match self {
    :cottage => blueprint.read(cottage, joint_price: 2)
    :toll_gate => blueprint.read(toll_gate, joint_price: 4)
    :bakery => blueprint.read(bakery, joint_price: 1)
    :chapel => blueprint.read(chapel, joint_price: 2)
  }
}

const cottage = """
  baadd  aaWcb  baadd  rrppp  .....  .....
  c...c  W...b  c...c  rrppp  pprap  ...a.
  c...c  d...d  c...c  qqqrr  pprqq  .....
  aaDbb  dWDWd  aasbb  qqqrr  .....  .....
  """

const toll_gate = """
  ss...ss  ab...ab  add.ddc  aasssbb  dWaWaWd  ppqqqrr  .......
  tt...tt  ab...ab  abb.bbc  c.....c  d.....d  ppqqqrr  qqqrppp
  uD...uu  cD...Wc  ees.see  aasssbb  aWbWbWa  ppqqqrr  .......
  """

const bakery = """
  ssttuuv  abbWaab  ccaabbc  aWbbcWa  ppqqqrr  .......  .......
  u.....v  a.....b  d.....c  a.....a  ppqqqrr  paqqpar  .a...a.
  u.....t  c.....a  d.....d  b.....b  qqrrrpp  prqqpqr  .......
  ttssDut  cWWWDba  ssstttd  bWaWaWb  qqrrrpp  .......  .......
  """

const chapel = """
  ...ssttu  ...aWbWc  ...bWaWd  ...ppqqq  ........  ........  ...  ...  ...
  sstt...u  abba...c  ccdd...d  abbppqqq  ccdrrrpp  abb.....  s.s  ppp  ...
  u......s  a......W  e......W  a.ca...b  b.drrrpp  a.cqqrrr  ...  ppp  qqq
  uDss...s  bDcd...c  essa...d  ddcqqqpp  bWarrrpp  ddc.....  s.s  ppp  ...
  ...ttuuv  ...dWbWc  ...aWcWd  ...qqqpp  ........  ........  ...  ...  ...
  """
