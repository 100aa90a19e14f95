import ./sardine { Id }

const roll = """
  Abel Ada Alba Alfie Amos Anton Aria Arlo Astrid Augie Babs Barney Basil Bea Benny Bess Bijou
  Birdie Bo Boris Bram Bruno Caper Carla Cass Cato Celia Chip Cleo Clive Coco Cora Cosmo Cyril
  Daisy Dario Dash Delia Dill Dina Dolly Dora Dot Duke Eddy Edie Effie Elio Ella Elmo Elsa Enzo
  Esme Etta Ezra Fabio Faye Felix Fern Fifi Finn Flo Fritz Gaia Gert Gil Gina Gino Greta Gus Gwen
  Hal Hana Hattie Hazel Hector Hilda Hugo Ida Iggy Ilse Ines Inigo Iris Isla Ivo Ivy Jago Jet Jin
  Joao Jojo Jonah Jude Juno Kai Kiki Kip Kit Koko Lars Leif Lemon Leo Lila Lola Lotte Luca Lulu
  Luna Mabel Mack Mara Marco Maud Mika Milo Mimi Mina Mo Moss Nell Nemo Nico Nina Noor Nora Nuno
  Odile Olaf Olive Ollie Omar Opal Orla Oscar Otis Otto Pablo Paz Pearl Pepe Percy Pia Pilar Pip
  Polly Poppy Quill Quinn Rafa Ravi Remy Rex Rita Rocco Romy Rufus Rui Sadie Sal Sami Sid Skip Sol
  Sprat Suki Sven Tam Tess Theo Tilly Tin Tito Toby Tova Ugo Uma Una Ursa Val Vera Vic Vito Wade
  Wanda Wes Willa Winnie Wren Xan Yara Yoko Yuri Yves Zara Zeke Ziggy Zoe Zola
  """

const names: List<Text> = roll.words().list().map(name => "{name}")

pub fn name_of(id: Id) -> Text { names[id] }

expect names.size == sardine.school_size and Set.of(names).size == names.size
