              ⢀⣀⡠⠤⠤⠤⠤⠤⠤⠤⠤⢄⣀⡀
          ⢀⡠⠖⠊⠉⣀⣀⠤⠤⠤⠤⠤⠤⠤⠤⣀⣀⠉⠑⠲⢄⡀
       ⢀⡠⠚⠁⣀⠴⠒⠉⢀⣀⠤⠤⠤⠤⠤⠤⠤⠤⣀⡀⠉⠒⠦⣀⠈⠓⢄⡀
     ⢀⡴⠋⢀⠴⠊⢀⡠⠖⠋⠁⣀⡠Sa⠤⠤⠤⠤⢄⣀⠈⠙⠲⢄⡀⠑⠦⡀⠙⢦⡀
    ⣠⠊⢀⡔⠁⢀⠔⠉⢀⠴⠚⠉⣀⡠⠤⠤⠤⠤⠤⠤⢄⣀⠉⠓⠦⡀⠉⠢⡀⠈⢢⡀⠑⣄
   ⡰Ne⠊⢀⡔⠁⣠⠞⠁⣠⠔⠋⢁⣀⠤⠤⠤⠤⠤⠤⣀⡈⠙⠢⣄⠈⠳⣄⠈⢢⡀⠑⡄⠈⢆      Mercury 21 of 41
  ⡸⠁⢰⠃⢠⠎⢀⡔⠁⣠Ju⡠⠚⠁⣀⡤⠤⠤⠤⠤⢤⣀⠈⠓⢄ ⠑⣄⠈⢢⡀⠱⡄⠘⡆⠈⢇     Venus    x of 43
 ⢰⠃⢠⠃⢀⠏ ⡞ ⡴⠁⣠⠊Ma⠊⢀⡠⠤⠤⠤⠤⢄⡀⠑⢦⡀⠑⣄⠈⢦ ⢳ ⠹⡀⠘⡄⠘⡆    Earth   32 of 45
 ⡎ ⡜ ⡜ ⡸ ⡸⠁⢰⠁⢠⠊⢀⡔⠉⢀⠤⠤⠤⠤⡀⠉⢢⡀⠑⡄⠈⡆⠈⢇ ⢇ ⢣ ⢣ ⢱    Mars    41 of 47  nudged +3
 ⡇ ⡇ ⡇ ⡇ ⡇ ⡇() ⡎ ⡔⠁⣠⠤⠤⣄⠈⢢ ⢱ ⢹ ⢸ ⢸ ⢸ ⢸ ⢸ ⢸    Ceres   19 of 49  nudged -1
 ⡇ ⡇ ⡇ ⡇ ⡇ ⡇ ⡇ ⡇ ⡇ ⡇**⢸ ⢸ ⢸ ⢸ ⢸ ⢸ ⢸ ⢸ ⢸ ⢸    Jupiter 45 of 52
 ⡇ ⡇ ⡇ ⡇ ⡇ ⡇ ⣇Ea ⠣⡀⠙Me⠋⢀⠜ ⡸ ⣸ ⢸ ⢸ ⢸ ⢸ ⢸ ⢸    Saturn  52 of 53
 ⢇ ⢣ ⢣ ⢱ ⢱⡀⠸⡀⠘⢄⠈⠣⣀⠈⠒⠒⠒⠒⠁⣀⠜⠁⡠⠃⢀⠇⢀⡎ ⡎ ⡜ ⡜ ⡸    Uranus  23 of 59
 ⠸⡄⠘⡄⠈⣆ ⢧ ⠳⡀⠙⢄⠈⠳⢄⠈⠑⠒⠒⠒⠒⠊⠁⡠⠞⠁⡠⠋⢀⠞ ⡼ ⣰⠁⢠⠃⢠⠇    Neptune 51 of 61
  ⢱⡀⠸⡄⠘⢆⠈⠣⡀⠙⢄ ⠑⢤⡀⠉⠓⠒⠒⠒⠒⠚⠉⢀Ce ⡠⠋⢀⠜⠁⡰⠃⢠⠇⢀⡎     Pluto    x of 67
   ⠱⡀⠘⢄⠈⠣⡀⠙⢦⡀⠙⠢⣄⡈⠉⠒⠒⠒⠒⠒⠒⠉⢁⣠⠔⠋⢀⡴⠋⢀⠜⠁⡠⠃⢀⠎
    ⠙⢄⠈⠣⡀⠈⠢⣀⠈⠲⢤⣀⠉⠑⠒⠒⠒⠒⠒⠒⠊⠉⣀⡤⠖⠁Ur⠁⢀⠜⠁⡠⠋
     ⠈⠳⣄⠈⠲⢄⠈⠑⠦⣄⡀⠉⠑⠒⠒⠒⠒⠒⠒⠊⠉⢀⣠⠴⠊⠁⡠⠖⠁⣠⠞⠁
       ⠈⠑⢤⡀⠉⠲⠤⣀⠈⠉⠒⠒⠒⠒⠒⠒⠒⠒⠉⠁⣀⠤⠖⠉⢀⡤⠊⠁
          ⠈⠑⠦⢄⣀⠉⠉⠒⠒⠒⠒⠒⠒⠒⠒⠉⠉⣀⡠⠴⠊⠁
              ⠈⠉⠑⠒⠒⠒⠒⠒⠒⠒⠒⠊⠉⠁
