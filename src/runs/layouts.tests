// The streets that tests in more than one file put their cars on.

pub const elm = """
  town Elm u-turns no
  junction West
  junction Mid
  junction East
  wire WM from West to Mid length 1m
  wire ME from Mid to East length 2m
  wire EM from East to Mid length 2m
  wire MW from Mid to West length 1m
  car red on WM

  """

pub const oak = """
  town Oak top-up 0%
  junction Gate
  junction Pond
  charger Near time 20s
  charger Other time 20s
  wire Up from Gate to Pond length 4m
  wire Down from Pond to Gate length 1m onto Up
  wire ToOther from Pond to Other length 2m
  wire FromOther from Other to Gate length 1m onto ToNear,Up
  wire ToNear from Gate to Near length 50cm
  wire FromNear from Near to Gate length 50cm onto Up

  """

pub const pond = """
  junction Gate
  junction Pond
  charger Bay time 20s
  wire Up from Gate to Pond length 2m
  wire Down from Pond to Gate length 2m
  wire In from Pond to Bay length 50cm
  wire Out from Bay to Gate length 50cm

  """
