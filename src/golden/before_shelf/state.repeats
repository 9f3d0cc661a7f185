\³™	#˜¥WÊ‹NˆÇÔÄ-:FÜ¸C×­í5®cÐÍP7»£Íâ