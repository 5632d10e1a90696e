// The six routes. town.stet says how to read their maps.
import ./town { Town }

pub table Route | title: Str          | par_seconds: Int {
  avenue        | "Ignorance Avenue"  | 27
  shortcuts     | "The Shortcuts"     | 27
  fine_print    | "The Fine Print"    | 41
  blue_laws     | "Blue Laws"         | 38
  canal         | "Hearsay Canal"     | 49
  courthouse    | "Contempt of Court" | 57
}

pub fn Route.next(self) -> Route? { Route.all.get(Int(self) + 1) }

pub table advice(route: Route) -> Str {
  :avenue     => "Hold Slide and steer: your nose turns while the car goes straight on. Keep the beam off red signs. Straighten up before you let go."
  :shortcuts  => "A turn is legal until you read otherwise. Hug a parked bus, and it shades the sign."
  :fine_print => "Some limits can't be missed. Shine into the side streets for a sign that lifts them."
  :blue_laws  => "Blue signs will cost you, even the harmless ones. A few are worth the fine."
  :canal      => "Light crosses water. Mind what you look at while you're looking away."
  :courthouse => "The whole highway code at once. Whatever you do, do not read that sign."
}

pub fn Route.town(self) -> read Town {
  match self {
    :avenue => avenue
    :shortcuts => shortcuts
    :fine_print => fine_print
    :blue_laws => blue_laws
    :canal => canal
    :courthouse => courthouse
  }
}

const avenue = Town(
  """
    ##,,,############
    S.....a.....b..##
    ##############.,,
    #####,,,,#####.,,
    #####,~~,#####.##
    #####,~~,#####c##
    #####,,,,#####.##
    F..e.....d.....##
    """,
  [
    :sign('a', :south, :limit_30),
    :sign('b', :north, :end_of_limit),
    :sign('c', :east, :limit_50),
    :sign('d', :middle, :limit_20),
    :sign('e', :north, :end_of_limit),
  ],
)

const shortcuts = Town(
  """
    ######.....cd......###
    ######.#######.,,,.###
    ######.#######.,,,e###
    ######.....###.....###
    ######.,,,.###.#######
    ######.,~,.###.#######
    ######.,,,.###f#######
    S...ab.....###.......F
    ##############.,,,.###
    ##############...g.###
    """,
  [
    :bus('a', :south),
    :sign('b', :south, :no_left),
    :bus('c', :north),
    :sign('d', :north, :no_right),
    :sign('e', :middle, :left_allowed),
    :sign('f', :middle, :no_left),
    :sign('g', :middle, :right_allowed),
  ],
)

const fine_print = Town(
  """
    ###b###############
    S.a......c......###
    ###########d###.###
    ###############.,,#
    ###############.,,#
    ######g########.###
    #.......f..e....###
    #.#################
    #.####,,~~,,#######
    #....h....i....F###
    #######j###########
    """,
  [
    :sign('a', :middle, :limit_20),
    :sign('b', :middle, :end_of_limit),
    :sign('c', :north, :limit_30),
    :sign('c', :south, :limit_30),
    :sign('d', :middle, :expressway),
    :sign('e', :south, :end_of_limit),
    :sign('f', :north, :limit_30),
    :sign('f', :south, :limit_30),
    :sign('g', :middle, :end_of_limit),
    :sign('h', :middle, :limit_50),
    :sign('j', :middle, :expressway),
    :sign('i', :south, :limit_20),
  ],
)

const blue_laws = Town(
  """
    #######......g.....##
    #######.#######h##.##
    #######f##########.,,
    #######.##########i,,
    ####,,,.##########.##
    ####,~,e####F..j...##
    ####,,,.#############
    #######...d...#######
    #############.#######
    S.a...b...c...#######
    """,
  [
    :sign('a', :middle, :no_blue),
    :sign('b', :north, :parking),
    :sign('c', :south, :parking),
    :sign('d', :south, :parking),
    :sign('e', :west, :limit_30),
    :sign('e', :east, :limit_30),
    :sign('f', :east, :expressway),
    :sign('g', :north, :parking),
    :sign('h', :middle, :library),
    :sign('i', :west, :parking),
    :sign('i', :east, :parking),
    :sign('j', :middle, :parking),
  ],
)

const canal = Town(
  """
    S.....a....b....c...#
    ~~~~~~~~~~~~~~~~~~~.~
    #...g...f....e...d..#
    #.###################
    #.#####,,,,,#########
    #....hi.....j.....###
    ~~~~~~~~~~~~~.~~~.~~~
    #############.....k.F
    """,
  [
    :sign('a', :north, :limit_30),
    :sign('b', :north, :no_sliding),
    :sign('c', :south, :end_of_limit),
    :sign('d', :south, :sliding_allowed),
    :sign('e', :north, :limit_50),
    :sign('f', :middle, :limit_30),
    :sign('g', :south, :expressway),
    :bus('h', :north),
    :sign('i', :north, :no_sliding),
    :sign('j', :north, :no_right),
    :sign('k', :south, :parking),
  ],
)

const courthouse = Town(
  """
    S.....a....b.......##
    ##############c###.##
    #####,,,,#########.##
    ##.......#########d##
    ##.###j#.####......##
    ##.#####i####.,,,,.##
    ##k#####.####.,,,,.##
    ~~.~~~~~.~~~~......~~
    ##.#####.####.#######
    ##l#####..hg..#######
    ##.##################
    ##....m....n....o...F
    """,
  [
    :sign('a', :south, :limit_50),
    :sign('b', :north, :limit_30),
    :sign('b', :south, :no_blue),
    :sign('c', :middle, :expressway),
    :sign('d', :east, :no_right),
    :bus('g', :south),
    :sign('h', :south, :no_sliding),
    :sign('i', :west, :limit_50),
    :sign('j', :middle, :end_of_all),
    :sign('k', :west, :limit_20),
    :sign('l', :east, :expressway),
    :sign('m', :north, :no_sliding),
    :sign('n', :south, :limit_30),
    :sign('o', :middle, :do_not_read),
  ],
)
