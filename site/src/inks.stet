import ./homes { Home }

// The color in which a home is drawn and named in the dark.
pub table ink(home: Home) -> Literal {
  :terrace => "#f2917e"
  :bakery  => "#f0c674"
  :boat    => "#6fd6b8"
  :avenue  => "#b9d977"
  :cottage => "#7fb8f5"
  :annex   => "#d3a2f0"
}
