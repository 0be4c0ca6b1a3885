6è–t`ÍþåŠ@Õfõšq²3ŠŽ‹?Ìê^&­ÊoÌl