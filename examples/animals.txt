title: Animal Bingo
players: 24
minutes: 30
grid: 4x4
seconds per call: 12
seconds per prize: 60

prize: Stickers
prize: Crayons
prize: Puzzle
prize: Teddy bear

picture: 🐶 dog
picture: 🐱 cat
picture: 🐭 mouse
picture: 🐰 rabbit
picture: 🦊 fox
picture: 🐻 bear
picture: 🐼 panda
picture: 🐨 koala
picture: 🐯 tiger
picture: 🦁 lion
picture: 🐮 cow
picture: 🐷 pig
picture: 🐸 frog
picture: 🐵 monkey
picture: 🐔 chicken
picture: 🐧 penguin
picture: 🦆 duck
picture: 🦉 owl
picture: 🦇 bat
picture: 🐴 horse
picture: 🐝 bee
picture: 🦋 butterfly
picture: 🐌 snail
picture: 🐞 ladybug
picture: 🐢 turtle
picture: 🐍 snake
picture: 🐙 octopus
picture: 🦀 crab
picture: 🐬 dolphin
picture: 🐳 whale
picture: 🦈 shark
picture: 🐊 crocodile
picture: 🦓 zebra
picture: 🐘 elephant
picture: 🦒 giraffe
picture: 🐑 sheep
