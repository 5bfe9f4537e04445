Rü V@¼{Rp»wÀÏ‘"t4ãÿÕãVíwÂªè”ç}Öå