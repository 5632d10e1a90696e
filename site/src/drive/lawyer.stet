// How your lawyer drives each route, without a single fine. line_search.stet found these lines.
import ./routes { Route }

pub table recording_of(route: Route) -> Str {
  :avenue     => avenue
  :shortcuts  => shortcuts
  :fine_print => fine_print
  :blue_laws  => blue_laws
  :canal      => canal
  :courthouse => courthouse
}

const avenue = """
  G174 GSL6 GS132 GSR12 GL18 GSR6 G138 GL12 GR24 GSR6 GR24 GL24 GSR18 GL12 G96 GSR12 GR6 GSR6 G66
  GSR6 GL12 GSL6 GS54 GSR12 GL6 G312
  """

const shortcuts = """
  G186 GSL12 GR24 GSL18 GL12 G186 GL6 GSR18 GL6 GR24 GL6 G72 GR12 GL6 G132 GSR6 GR36 GL6 G66 GL6
  GSL90 GL30 GSL12 G210 GR18
  """

const fine_print = """
  G48 GSR6 GR18 GSR18 GR6 GSL30 GL24 G6 GL6 GSL6 GR6 G30 GR6 GSR6 G18 GL6 G114 GSR18 GS24 GSL12
  GL6 G198 GL6 GSR18 GS6 GR12 G90 GR18 GS30 GR36 GS102 GL18 GSR24 GS18 GSL18 G234 GL18 GSL12 GSR6
  GL24 GR18 GL18 GSL18 GSR6 GL18 GR12 GL12 GR12 GSR6 GS66 GSL12 G126 GR12 GL6 G174 GL18 GSR12
  """

const blue_laws = """
  G174 GSR6 GS126 GL18 GSL6 GS144 G12 GSL12 G6 GL12 G6 GSL18 G18 GSR6 GS24 GSL12 GR12 GL6 G78 GR24
  GSR18 GR6 GSL18 GR18 GL12 GR18 GSR12 GSL30 GS78 GSR30 GR18 GL18 GR12 G84 GSR12 GL24 G108 GR12
  GL6 G54 GSR6 GR6 GSR18 GL18 GSL18 GSR24 G54 GR12 G6 GSR12 GSL6 GR18 GSR6 GR6 GS60 GL18 G90
  """

const canal = """
  G174 GSR90 GR18 G108 GL6 G216 GR12 GL18 GR24 GL6 G36 GSR12 GR18 G12 GSR12 GR18 G102 GL12 GS42
  GR12 G114 GL12 GSL6 GS36 GSR12 G240 GSL24 GL6 GR12 G24 GL30 GSL18 GR18 G66 GL6 GSL12 GSR12 G192
  GSR6 GS24 GL24 G6 GSR12 GR12 GS6 GSR6 G36 GL42 GR24 GL12 G168
  """

const courthouse = """
  G174 GSL6 GS18 GR12 G132 GSR24 GSL30 GR6 G90 GR24 GL24 G48 GR12 GL6 G48 GSR24 G24 GSR18 GSL24
  G12 GR18 GSL6 G72 GL6 GSR12 GR6 GSR12 GSL12 GR24 G78 GL18 GR18 GL42 GR48 GS12 GL6 G102 GSR18
  GR18 GS114 GL18 GSL6 GS24 GSL12 G168 GL12 GSL12 GL18 GS96 GR6 G120 GL12 GSL6 GL24 GR6 G24 GSR24
  GSL30 GR12 G114 GSR12 GSL24 GR18 G126 GSL18 GSR36 GSL18 G144
  """
