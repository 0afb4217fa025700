Giselle, Friday evening

[Casting]
Giselle: Alina Moreau
Albrecht: Tomas Reyes
Hilarion: Pavel Orlov
Berthe: Ruth Adeyemi
Bathilde: Ines Duarte
Duke: Henrik Lund
Wilfred: Sami Kader
Peasant girl: Clara Voss
Peasant boy: Luca Ferri
Friend 1: Noor Haddad
Friend 2: Maeve Quinn
Friend 3: Sofia Marin
Myrtha: Yuki Tanaka
Moyna: Clara Voss
Zulme: Ines Duarte
Wili 1: Noor Haddad
Wili 2: Maeve Quinn
Wili 3: Sofia Marin

# Every role that each dancer knows, including those they're cast in.
[Dancers]
Alina Moreau: Giselle
Clara Voss: Peasant girl, Moyna, Giselle, Myrtha
Yuki Tanaka: Myrtha, Giselle, Bathilde
Ines Duarte: Bathilde, Zulme, Myrtha, Moyna
Ruth Adeyemi: Berthe, Giselle
Noor Haddad: Friend 1, Friend 2, Wili 1, Wili 2, Peasant girl, Moyna
Maeve Quinn: Friend 1, Friend 2, Friend 3, Wili 1, Wili 2, Wili 3, Zulme
Sofia Marin: Friend 2, Friend 3, Wili 2, Wili 3, Peasant girl
Wren Okafor: Friend 3, Wili 3, Wili 2
Elif Demir: Bathilde, Friend 1, Wili 1
Tomas Reyes: Albrecht, Hilarion
Pavel Orlov: Hilarion, Albrecht, Duke
Luca Ferri: Peasant boy, Albrecht, Wilfred
Sami Kader: Wilfred, Peasant boy, Hilarion
Henrik Lund: Duke
Jonah Weiss: Wilfred, Duke

[Partnered roles]
Giselle & Albrecht
Peasant girl & Peasant boy

[Rehearsed]
Alina Moreau & Tomas Reyes
Alina Moreau & Pavel Orlov
Yuki Tanaka & Tomas Reyes
Ruth Adeyemi & Tomas Reyes
Clara Voss & Luca Ferri
Noor Haddad & Luca Ferri
Sofia Marin & Sami Kader

# How long it takes to get into each role's costume, from any other.
[Costume changes]
25m: Myrtha
15m: Giselle, Berthe, Bathilde, Moyna, Zulme, Wili 1, Wili 2, Wili 3
8m: Albrecht, Hilarion, Duke, Wilfred
5m: Peasant girl, Peasant boy, Friend 1, Friend 2, Friend 3

[Running order]
Village morning (12m): Giselle, Albrecht, Hilarion, Wilfred
The harvest (9m): Giselle, Albrecht, Berthe, Friend 1, Friend 2, Friend 3
The hunt arrives (7m): Giselle, Berthe, Bathilde, Duke, Wilfred
Peasant pas de deux (10m): Peasant girl, Peasant boy, Friend 1, Friend 2, Friend 3
Giselle's variation (4m): Giselle, Albrecht
The mad scene (9m): Giselle, Albrecht, Hilarion, Berthe, Bathilde, Duke, Wilfred
Interval (20m)
At the grave (3m30s): Hilarion
The Wilis rise (14m): Myrtha, Moyna, Zulme, Wili 1, Wili 2, Wili 3, Giselle
Albrecht's lilies (6m): Albrecht, Wilfred, Giselle
Hilarion's death (4m): Hilarion, Myrtha, Moyna, Zulme, Wili 1, Wili 2, Wili 3
Until dawn (19m): Giselle, Albrecht, Myrtha, Moyna, Zulme, Wili 1, Wili 2, Wili 3
