// The students' files that the examples of both kinds of report share.

pub const ada = """
  size,processors,seconds
  1000,1,102
  1000,2,52
  1000,4,29
  1000,8,18.6

  """

const bo = """
  size,processors,seconds
  1000,1,200
  1000,2,101
  1000,4,52
  1000,8,27
  1000,8,28
  1000,8,33

  """

const cy = """
  size,processors,seconds
  1000,1,60
  1000,2,41
  1000,4,33

  """

const di = """
  size,processors,seconds
  1000,1,100
  1000,2,50.5
  1000,4,25.5
  1000,8,20

  """

const eve = """
  size,processors,seconds
  1000,2,50
  2000,4,54
  2000,4,55
  2000,4,70
  4000,8,58
  4000,8,60
  4000,8,0.5
  8000,16,80

  """

pub const sample_files: List<(Str, Str)> = [
  ("ada.csv", ada),
  ("bo.csv", bo),
  ("eve.csv", eve),
  ("Ada.csv", ada),
  ("Bo.csv", bo),
  ("Cy.csv", cy),
  ("Di.csv", di),
  ("from-4.csv", "size,processors,seconds\n1000,4,50\n1000,8,26\n1000,16,20\n"),
]
