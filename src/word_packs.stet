// Ready-made words, for a host who'd like to start at once. They're concrete, and many have a
// second meaning, since those give a clue the most to hold on to.

pub type Pack = everyday | kitchen | outdoors | adventure

pub table Pack.words(self) -> Str {
  :everyday  => everyday
  :kitchen   => kitchen
  :outdoors  => outdoors
  :adventure => adventure
}

const everyday = """
  umbrella mirror ladder candle pillow clock key button piano bicycle wallet hammer balloon window
  letter camera boot needle battery soap ticket bridge school doctor wedding train radio carpet ring
  glasses bank dentist football library birthday chimney magnet scarf drum elevator
  """

const kitchen = """
  cheese lemon honey pepper noodle toast pancake onion coffee butter cherry pizza popcorn mushroom egg
  chocolate soup fork oven kettle salt pickle banana sandwich jam garlic waffle coconut sushi doughnut
  mint pumpkin sausage apron fridge tea carrot picnic vinegar pretzel
  """

const outdoors = """
  moon river owl volcano spider desert penguin thunder forest whale cactus snow bee island rainbow wolf
  cave octopus feather glacier frog sunflower beach bat tornado elephant acorn fog shark nest mountain
  snail waterfall peacock mud star camel coral tent hedgehog
  """

const adventure = """
  pirate dragon castle rocket ghost treasure robot wizard crown spy map circus vampire knight submarine
  pyramid cowboy mask compass giant mermaid detective alien sword maze ninja lighthouse dinosaur potion
  parachute mummy anchor witch jungle prison telescope unicorn torch viking throne
  """
