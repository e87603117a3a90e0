(start)          | "Sidan 1" 0+0 ms, sidan 1
pages 0          | "Fåglar vid sjön" 800+0 ms, Fåglar vid sjön, sidan 1
previous         | "Fåglar vid sjön" 800+0 ms, Fåglar vid sjön, sidan 1
notes 0          | "Fåglar vid sjön" 800+0 ms, Fåglar vid sjön, sidan 1
next             | "Tranorna kommer i mars." 2300+0 ms, Fåglar vid sjön, sidan 1
next             | "Not 1" 4700+0 ms, Fåglar vid sjön, sidan 1
next             | "De dansar på stranden." 5200+0 ms, Fåglar vid sjön, sidan 1
played 9000      | Så långt är inte klippet.
played 1250      | "De dansar på stranden." 5200+1250 ms, Fåglar vid sjön, sidan 1
follow           | "Vissa år redan i februari." 7800+0 ms, Fåglar vid sjön, sidan 1, i en not
next             | "De dansar på stranden." 5200+1250 ms, Fåglar vid sjön, sidan 1
next             | "Räkningen" 10500+0 ms, Räkningen, sidan 2
follow           | Här finns ingen notreferens.
rewind 1         | "De dansar på stranden." 5200+2599 ms, Fåglar vid sjön, sidan 1
rewind 60000     | "Fåglar vid sjön" 800+0 ms, Fåglar vid sjön, sidan 1
ahead 7010       | "Räkningen" 10500+10 ms, Räkningen, sidan 2
escape           | Här finns inget att lämna.
ahead 3690       | "Gräsand" 14200+0 ms, Räkningen, sidan 2, rad 2, kolumn 2, punkt 1
escape           | "Sångsvan" 15900+0 ms, Räkningen, sidan 2, rad 3, kolumn 1
escape           | "I april flyger de norrut." 17500+0 ms, Räkningen, sidan 2
next             | Boken är slut.
undo             | Det finns inget hopp att ångra.
previous-heading | "Räkningen" 10500+0 ms, Räkningen, sidan 2
next-heading     | Det finns ingen sådan rubrik eller sida.
previous-page    | "Fåglar vid sjön" 800+0 ms, Fåglar vid sjön, sidan 1
next-page        | "Räkningen" 10500+0 ms, Räkningen, sidan 2
page 1           | "Fåglar vid sjön" 800+0 ms, Fåglar vid sjön, sidan 1
node 20          | "Kricka" 15100+0 ms, Räkningen, sidan 2, rad 2, kolumn 2, punkt 2
node 99          | Det stället finns inte i boken.
time 5650        | "De dansar på stranden." 5200+1250 ms, Fåglar vid sjön, sidan 1
times 1          | Boken 5650/10450 ms, 35 %, kapitlet 5650/10450 ms
follow           | "Vissa år redan i februari." 7800+0 ms, Fåglar vid sjön, sidan 1, i en not
times 2          | Boken 5650/10450 ms, 35 %, kapitlet 5650/1350 ms, noten 0/1900 ms
percent 50       | "Räkningen" 10500+1050 ms, Räkningen, sidan 2
percent 101      | Så lång är inte boken.
time 16101       | Så lång är inte boken.
undo             | "Vissa år redan i februari." 7800+0 ms, Fåglar vid sjön, sidan 1, i en not
next             | "De dansar på stranden." 5200+1250 ms, Fåglar vid sjön, sidan 1
undo             | "Räkningen" 10500+1050 ms, Räkningen, sidan 2
time 16100       | Boken är slut.
times            | Boken 16100/0 ms, 100 %
