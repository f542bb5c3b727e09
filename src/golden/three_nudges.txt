              ⢀⣀⡠⠤⠤⠤⠤⠤⠤⠤⠤⢄⣀⡀
          ⢀⡠⠖⠊⠉⣀⣀⠤⠤⠤⠤⠤⠤⠤⠤⣀⣀⠉⠑⠲⢄⡀
       ⢀⡠⠚⠁⣀⠴⠒⠉⢀⣀⠤⠤⠤⠤⠤⠤⠤⠤⣀⡀⠉⠒⠦⣀⠈⠓⢄⡀
     ⢀⡴⠋⢀⠴⠊⢀⡠⠖⠋⠁⣀⡠Sa⠤⠤⠤⠤⢄⣀⠈⠙⠲⢄⡀⠑⠦⡀⠙⢦⡀
    ⣠⠊⢀⡔⠁⢀⠔⠉⢀⠴⠚⠉⣀⡠⠤⠤⠤⠤⠤⠤⢄⣀⠉⠓⠦⡀⠉⠢⡀⠈⢢⡀⠑⣄
   ⡰()⠊⢀⡔⠁⣠⠞⠁⣠⠔⠋⢁⣀⠤⠤⠤⠤⠤⠤⣀⡈⠙⠢⣄⠈⠳⣄⠈⢢⡀⠑⡄⠈⢆      Mercury 21 of 41
  ⡸⠁⢰⠃⢠⠎⢀⡔⠁⣠Ju⡠⠚⠁⣀⡤⠤Ma⠤⢤⣀⠈⠓⢄ ⠑⣄⠈⢢⡀⠱⡄⠘⡆⠈⢇     Venus   37 of 43
 ⢰⠃⢠⠃⢀⠏ ⡞ ⡴⠁⣠⠊⢀⡴⠊⢀⡠⠤⠤⠤⠤⢄⡀⠑⢦⡀⠑⣄⠈⢦ ⢳ ⠹⡀⠘⡄⠘⡆    Earth   32 of 45
 ⡎ ⡜ ⡜ ⡸ ⡸⠁⢰⠁⢠⠊⢀⡔⠉⢀⠤⠤⠤⠤⡀⠉⢢⡀⠑⡄⠈⡆⠈⢇ ⢇ ⢣ ⢣ ⢱    Mars     0 of 47  nudged +9
 ⡇ ⡇ ⡇ ⡇ ⡇ ⡇() ⡎Ve⠁⣠⠤⠤⣄⠈⢢ ⢱ ⢹ ⢸ ⢸ ⢸ ⢸ ⢸ ⢸    Ceres   20 of 49
 ⡇ ⡇ ⡇ ⡇ ⡇ ⡇ ⡇ ⡇ ⡇ ⡇**⢸ ⢸ ⢸ ⢸ ⢸ ⢸ ⢸ ⢸ ⢸ ⢸    Jupiter 45 of 52
 ⡇ ⡇ ⡇ ⡇ ⡇ ⡇ ⣇Ea ⠣⡀⠙Me⠋⢀⠜ ⡸ ⣸ ⢸ ⢸ ⢸ ⢸ ⢸ ⢸    Saturn  52 of 53
 ⢇ ⢣ ⢣ ⢱ ⢱⡀⠸⡀⠘⢄⠈⠣⣀⠈⠒⠒⠒⠒⠁⣀⠜⠁⡠⠃⢀⠇⢀⡎ ⡎ ⡜ ⡜ ⡸    Uranus  23 of 59
 ⠸⡄⠘⡄⠈⣆ ⢧ ⠳⡀⠙⢄⠈⠳⢄⠈⠑⠒⠒⠒⠒⠊⠁⡠⠞⠁⡠⠋⢀⠞ ⡼ ⣰⠁⢠⠃⢠()   Neptune 31 of 61  nudged -20
  ⢱⡀⠸⡄⠘⢆⠈⠣⡀⠙⢄ ⠑⢤⡀⠉⠓⠒⠒⠒⠒⠚⠉⢀Ce ⡠⠋⢀⠜⠁⡰⠃⢠⠇Pl     Pluto   21 of 67  nudged +1
   ⠱⡀⠘⢄⠈⠣⡀⠙⢦⡀⠙⠢⣄⡈⠉⠒⠒⠒⠒⠒⠒⠉⢁⣠⠔⠋⢀⡴⠋⢀⠜⠁⡠⠃⢀⠎
    ⠙⢄⠈⠣⡀⠈⠢⣀⠈⠲⢤⣀⠉⠑⠒⠒⠒⠒⠒⠒⠊⠉⣀⡤⠖⠁Ur⠁⢀⠜⠁⡠⠋
     ⠈⠳⣄⠈⠲⢄⠈⠑⠦⣄⡀⠉⠑⠒⠒⠒⠒⠒⠒⠊⠉⢀⣠⠴⠊⠁⡠⠖⠁⣠⠞⠁
       ⠈⠑⢤⡀⠉⠲⠤⣀⠈⠉⠒⠒⠒⠒⠒⠒⠒⠒⠉⠁⣀⠤⠖⠉⢀⡤⠊⠁
          ⠈⠑⠦⢄⣀⠉⠉⠒⠒⠒Ne⠒⠒⠒⠉⠉⣀⡠⠴⠊⠁
              ⠈⠉⠑⠒⠒⠒⠒⠒⠒⠒⠒⠊⠉⠁
