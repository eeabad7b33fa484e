# Each category is indented under the one that it's a kind of.
bird
  thrush
    blackbird
    song thrush
  warbler
    blackcap
    garden warbler
  robin
  wren
  wood pigeon
human noise
  traffic
  aircraft
